// Pampa, a small lower-case typeface for Spanish.
cell 6 11

draw a      b      c      d      e      f      g      h      i      j      k      l      m
     ...... ...... ...... ...... ...... ...... ...... ...... ...... ...... ...... ...... ......
     ...... #..... ...... ....#. ...... ..##.. ...... #..... ..#... ...#.. #..... .##... ......
     ...... #..... ...... ....#. ...... .#..#. ...... #..... ...... ...... #..... ..#... ......
     .###.. ####.. .###.. .####. .###.. .#.... .####. #.##.. .##... ..##.. #..#.. ..#... ##.#..
     ....#. #...#. #...#. #...#. #...#. ####.. #...#. ##..#. ..#... ...#.. #.#... ..#... #.#.#.
     .####. #...#. #..... #...#. #####. .#.... #...#. #...#. ..#... ...#.. ###... ..#... #.#.#.
     #...#. #...#. #...#. #...#. #..... .#.... #...#. #...#. ..#... ...#.. #..#.. ..#... #.#.#.
     .####. ####.. .###.. .####. .####. .#.... .####. #...#. .###.. ...#.. #...#. ...##. #.#.#.
     ...... ...... ...... ...... ...... ...... ....#. ...... ...... #..#.. ...... ...... ......
     ...... ...... ...... ...... ...... ...... .###.. ...... ...... .##... ...... ...... ......
     ...... ...... ...... ...... ...... ...... ...... ...... ...... ...... ...... ...... ......

draw n      o      p      q      r      s      t      u      v      w      x      y      z
     ...... ...... ...... ...... ...... ...... ...... ...... ...... ...... ...... ...... ......
     ...... ...... ...... ...... ...... ...... .#.... ...... ...... ...... ...... ...... ......
     ...... ...... ...... ...... ...... ...... .#.... ...... ...... ...... ...... ...... ......
     #.##.. .###.. ####.. .####. #.##.. .####. ####.. #...#. #...#. #...#. #...#. #...#. #####.
     ##..#. #...#. #...#. #...#. ##..#. #..... .#.... #...#. #...#. #...#. .#.#.. #...#. ...#..
     #...#. #...#. #...#. #...#. #..... .###.. .#.... #...#. .#.#.. #.#.#. ..#... #...#. ..#...
     #...#. #...#. #...#. #...#. #..... ....#. .#..#. #..##. .#.#.. #.#.#. .#.#.. #...#. .#....
     #...#. .###.. ####.. .####. #..... ####.. ..##.. .##.#. ..#... .#.#.. #...#. .####. #####.
     ...... ...... #..... ....#. ...... ...... ...... ...... ...... ...... ...... ....#. ......
     ...... ...... #..... ....#. ...... ...... ...... ...... ...... ...... ...... .###.. ......
     ...... ...... ...... ...... ...... ...... ...... ...... ...... ...... ...... ...... ......

draw á      é      í      ó      ú      ü      ñ
     ...#.. ...#.. ...#.. ...#.. ...#.. ...... .##.#.
     ..#... ..#... ..#... ..#... ..#... .#.#.. #..#..
     ...... ...... ...... ...... ...... ...... ......
     .###.. .###.. .##... .###.. #...#. #...#. #.##..
     ....#. #...#. ..#... #...#. #...#. #...#. ##..#.
     .####. #####. ..#... #...#. #...#. #...#. #...#.
     #...#. #..... ..#... #...#. #..##. #..##. #...#.
     .####. .####. .###.. .###.. .##.#. .##.#. #...#.
     ...... ...... ...... ...... ...... ...... ......
     ...... ...... ...... ...... ...... ...... ......
     ...... ...... ...... ...... ...... ...... ......

draw .      ,      :      ¿      ?      ¡      !      -      =      <      >
     ...... ...... ...... ...... ...... ...... ...... ...... ...... ...... ......
     ...... ...... ...... ...... .###.. ...... ..#... ...... ...... ...... ......
     ...... ...... ...... ...... #...#. ...... ..#... ...... ...... ...... ......
     ...... ...... .##... ..#... ....#. ..#... ..#... ...... ...... ...#.. .#....
     ...... ...... .##... ...... ...#.. ...... ..#... ...... #####. ..#... ..#...
     ...... ...... ...... ..#... ..#... ..#... ..#... .###.. ...... .#.... ...#..
     .##... .##... .##... .#.... ...... ..#... ...... ...... #####. ..#... ..#...
     .##... .##... .##... #..... ..#... ..#... ..#... ...... ...... ...#.. .#....
     ...... ..#... ...... #...#. ...... ..#... ...... ...... ...... ...... ......
     ...... .#.... ...... .###.. ...... ..#... ...... ...... ...... ...... ......
     ...... ...... ...... ...... ...... ...... ...... ...... ...... ...... ......

draw fi           fl           ff           ffi                tt
     ............ ............ ............ .................. ............
     ...#####.... ...######... ...###..##.. ...###...#####.... .#.....#....
     ..#.....#... ..#.....#... ..#....#..#. ..#.....#.....#... .#.....#....
     ..#......... ..#.....#... ..#....#.... ..#.....#......... ##########..
     .########... .####...#... .#########.. .##############... .#.....#....
     ..#.....#... ..#.....#... ..#....#.... ..#.....#.....#... .#.....#....
     ..#.....#... ..#.....#... ..#....#.... ..#.....#.....#... .#..#..#..#.
     .###...###.. .###.....##. .###..###... .###...###...###.. ..##....##..
     ............ ............ ............ .................. ............
     ............ ............ ............ .................. ............
     ............ ............ ............ .................. ............

draw ll           rr           ch           st           ct           qu
     ............ ............ ....##...... ....###..... ....###..... ............
     ..##...##... ............ ...#..#..... ...#...#.... ...#...#.... ............
     .#..#.#..#.. ............ ...#..#..... ...#...#.... ...#...#.... ............
     .#..#.#..#.. #.###.#.##.. .###..#.##.. .###..####.. .###..####.. .####.#...#.
     .#.#..#.#... ##...###..#. #.....##..#. #......#.... #......#.... #...#.#...#.
     .##...##.... #.....#..... #.....#...#. .###...#.... #......#.... #...#.#...#.
     .#...##..... #.....#..... #....##...#. ....#..#..#. #...#..#..#. #...#.#..##.
     #.###..####. #.....#..... .####.#...#. ####....##.. .###....##.. .####..##.#.
     ............ ............ ............ ............ ............ ....#.......
     ............ ............ ............ ............ ............ .....######.
     ............ ............ ............ ............ ............ ............

draw ->           <-           <->                =>           !=
     ............ ............ .................. ............ ............
     ............ ............ .................. ............ ............
     ............ ............ .................. .......#.... .......#....
     ........#... ..#......... ..#...........#... ........#... ......#.....
     .........#.. .#.......... .#.............#.. ##########.. ###########.
     ###########. ###########. #################. ..........#. .....#......
     .........#.. .#.......... .#.............#.. ##########.. ###########.
     ........#... ..#......... ..#...........#... ........#... ....#.......
     ............ ............ .................. .......#.... ...#........
     ............ ............ .................. ............ ............
     ............ ............ .................. ............ ............
