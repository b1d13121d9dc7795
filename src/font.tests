// Every other check reads the lettering by font.txt, and so believes whatever that says. These
// specimens were read by eye. If a shape changes, redraw it here by hand, and read it again.
import ./palette { Swatch }
import ./picture { Picture, text_width }

data Specimen { text: Str, looks: Str }

const specimens: List<Specimen> = [
  Specimen {
    text: "0123456789",
    looks: """
       ###    #    ###   ###     #  #####   ##  #####  ###   ###
      #   #  ##   #   # #   #   ##  #      #        # #   # #   #
      #  ##   #       #     #  # #  ####  #        #  #   # #   #
      # # #   #      #    ##  #  #      # ####    #    ###   ####
      ##  #   #     #       # #####     # #   #  #    #   #     #
      #   #   #    #    #   #    #  #   # #   #  #    #   #    #
       ###   ###  #####  ###     #   ###   ###   #     ###   ##
      """,
  },
  Specimen {
    text: "at: -1.5, m/s",
    looks: """
             #                        #         #####                       #
             #                       ##         #                           #
       ###  ####    #                 #         ####              ## #     #   ####
          #  #                 ###    #             #             # # #   #   #
       ####  #                        #             #             # # #  #     ###
      #   #  #  #   #                 #         #   #             # # # #         #
       ####   ##                     ###    #    ###    #         # # # #     ####
                                                        #
                                                       #
      """,
  },
  Specimen {
    text: "the quick brown",
    looks: """
       #    #                               #         #           #
       #    #                                         #           #
      ####  # ##   ###         #### #   #  ##    ###  #  #        ####  # ##   ###  #   # # ##
       #    ##  # #   #       #   # #   #   #   #     # #         #   # ##  # #   # #   # ##  #
       #    #   # #####       #   # #   #   #   #     ##          #   # #     #   # # # # #   #
       #  # #   # #           #   # #  ##   #   #   # # #         #   # #     #   # # # # #   #
        ##  #   #  ###         ####  ## #  ###   ###  #  #        ####  #      ###   # #  #   #
                                  #
                                  #
      """,
  },
  Specimen {
    text: "fox jumps over",
    looks: """
        ##                       #
       #  #
       #     ###  #   #         ##  #   # ## #  ####   ####        ###  #   #  ###  # ##
      ###   #   #  # #           #  #   # # # # #   # #           #   # #   # #   # ##  #
       #    #   #   #            #  #   # # # # #   #  ###        #   # #   # ##### #
       #    #   #  # #           #  #  ## # # # #   #     #       #   #  # #  #     #
       #     ###  #   #          #   ## # # # # ####  ####         ###    #    ###  #
                              #  #              #
                               ##               #
      """,
  },
  Specimen {
    text: "a lazy dog",
    looks: """
                   ##                               #
                    #                               #
       ###          #    ###  ##### #   #        ####  ###   ####
          #         #       #    #  #   #       #   # #   # #   #
       ####         #    ####   #   #   #       #   # #   # #   #
      #   #         #   #   #  #    #   #       #   # #   # #   #
       ####        ###   #### #####  ####        ####  ###   ####
                                        #                       #
                                     ###                     ###
      """,
  },
  Specimen {
    text: "THE QUICK BROWN",
    looks: """
      ##### #   # #####        ###  #   #  ###   ###  #   #       ####  ####   ###  #   # #   #
        #   #   # #           #   # #   #   #   #   # #  #        #   # #   # #   # #   # ##  #
        #   #   # #           #   # #   #   #   #     # #         #   # #   # #   # #   # ##  #
        #   ##### ####        #   # #   #   #   #     ##          ####  ####  #   # # # # # # #
        #   #   # #           # # # #   #   #   #     # #         #   # # #   #   # # # # #  ##
        #   #   # #           #  #  #   #   #   #   # #  #        #   # #  #  #   # ## ## #  ##
        #   #   # #####        ## #  ###   ###   ###  #   #       ####  #   #  ###  #   # #   #
      """,
  },
  Specimen {
    text: "FOX JUMPS OVER",
    looks: """
      #####  ###  #   #         ### #   # #   # ####   ####        ###  #   # ##### ####
      #     #   # #   #          #  #   # ## ## #   # #           #   # #   # #     #   #
      #     #   #  # #           #  #   # # # # #   # #           #   # #   # #     #   #
      ####  #   #   #            #  #   # # # # ####   ###        #   # #   # ####  ####
      #     #   #  # #           #  #   # #   # #         #       #   # #   # #     # #
      #     #   # #   #       #  #  #   # #   # #         #       #   #  # #  #     #  #
      #      ###  #   #        ##    ###  #   # #     ####         ###    #   ##### #   #
      """,
  },
  Specimen {
    text: "A LAZY DOG",
    looks: """
       ###        #      ###  ##### #   #       ####   ###   ###
      #   #       #     #   #     # #   #       #   # #   # #   #
      #   #       #     #   #    #   # #        #   # #   # #
      #####       #     #####   #     #         #   # #   # # ###
      #   #       #     #   #  #      #         #   # #   # #   #
      #   #       #     #   # #       #         #   # #   # #   #
      #   #       ##### #   # #####   #         ####   ###   ###
      """,
  },
]

fn written(text: Str, dot: Int) -> Picture {
  (width, height) = (text_width(text, dot), glyph_height * dot)
  var page = Picture(width, height, [:paper, :ink], List.filled(width * height, Swatch.paper))
  page.write(text, 0, 0, dot)
  page
}

fn looks_of(page: Picture) -> Text {
  rows = page.pixels.chunks(page.width).map(row => {
    marks = row.map(pixel => if pixel == :ink { "#" } else { " " }).join("")
    "{marks.trim_end()}\n"
  })

  rows.join("").trim_end()
}

test "every character is drawn as itself" {
  for specimen in specimens { expect looks_of(written(specimen.text, 1)) == specimen.looks }
}

test "every character of the font is in a specimen" {
  for character, _ in glyphs {
    expect specimens.any(specimen => specimen.text.bytes.has(character))
  }
}

test "larger lettering has the same shapes" {
  dot = each(2, 3)
  for specimen in specimens {
    (small, large) = (written(specimen.text, 1), written(specimen.text, dot))
    for at, pixel in large.pixels {
      (x, y) = (at % large.width / dot, at / large.width / dot)
      expect pixel == small.pixels[y * small.width + x]
    }
  }
}
