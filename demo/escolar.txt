// Escolar, a few letters of school handwriting. A stroke leaves o and v at the top, and the other
// letters at the baseline.
cell 7 10
strokes low high

draw a       c       e       i       l       n       ñ       o       s       u       v       ll
     ....... ....... ....... ....... ....... ....... ....... ....... ....... ....... ....... ..............
     ....... ....... ....... ....... ...##.. ....... ..##.#. ....... ....... ....... ....... ....##...##...
     ....... ....... ....... ...#... ..#..#. ....... .#..#.. ....... ....... ....... ....... ...#..#.#..#..
     ....... ....... ....... ....... ..#..#. ....... ....... ....... ....... ....... ....... ...#..#.#..#..
     ..###.. ..###.. ...##.. ...#... ..#..#. .#.##.. .#.##.. ..###.. ...#... .#...#. .#...#. ...#..#.#..#..
     .#...#. .#...#. ..#..#. ...#... ..#.#.. .##..#. .##..#. .#...#. ...##.. .#...#. .#...#. ...#.#..#.#...
     .#...#. .#..... ..#.#.. ...#... ..#.#.. .#...#. .#...#. .#...#. ..#..#. .#...#. .#...#. ...#.#..#.#...
     .#..##. .#..... ...#... ...#... ...#... .#...#. .#...#. .#...#. .....#. .#..##. ..#.#.. ....#....#....
     ..##.#. ..####. ..#.##. ....##. ..#.##. .#...#. .#...#. ..###.. ...##.. ..##.#. ...#... ...#.####.##..
     ....... ....... ....... ....... ....... ....... ....... ....... ....... ....... ....... ..............

form - low a       c       e       i       l       n       ñ       s       u       ll
           ....... ....... ....... ....... ....... ....... ....... ....... ....... ..............
           ....... ....... ....... ....... ...##.. ....... ..##.#. ....... ....... ....##...##...
           ....... ....... ....... ...#... ..#..#. ....... .#..#.. ....... ....... ...#..#.#..#..
           ....... ....... ....... ....... ..#..#. ....... ....... ....... ....... ...#..#.#..#..
           ..###.. ..###.. ...##.. ...#... ..#..#. .#.##.. .#.##.. ...#... .#...#. ...#..#.#..#..
           .#...#. .#...#. ..#..#. ...#... ..#.#.. .##..#. .##..#. ...##.. .#...#. ...#.#..#.#...
           .#...#. .#..... ..#.#.. ...#... ..#.#.. .#...#. .#...#. ..#..#. .#...#. ...#.#..#.#...
           .#..##. .#..... ...#... ...#... ...#... .#...#. .#...#. .....#. .#..##. ....#....#....
           ..##.## ..##### ..#.### ....### ..#.### .#...## .#...## ...#### ..##.## ...#.####.####
           ....... ....... ....... ....... ....... ....... ....... ....... ....... ..............

form - high o       v
            ....... .......
            ....... .......
            ....... .......
            ....... .......
            ..##### .#...##
            .#...#. .#...#.
            .#...#. .#...#.
            .#...#. ..#.#..
            ..###.. ...#...
            ....... .......

form low - a       c       e       i       l       n       ñ       o       s       u       v       ll
           ....... ....... ....... ....... ....... ....... ....... ....... ....... ....... ....... ..............
           ....... ....... ....... ....... ...##.. ....... ..##.#. ....... ....... ....... ....... ....##...##...
           ....... ....... ....... ...#... ..#..#. ....... .#..#.. ....... ....... ....... ....... ...#..#.#..#..
           ....... ....... ....... ....... ..#..#. ....... ....... ....... ....... ....... ....... ...#..#.#..#..
           ..###.. ..###.. ...##.. ...#... ..#..#. .#.##.. .#.##.. ..###.. ...#... .#...#. .#...#. ...#..#.#..#..
           .#...#. .#...#. ..#..#. ...#... ..#.#.. .##..#. .##..#. .#...#. ...##.. .#...#. .#...#. ...#.#..#.#...
           .#...#. .#..... ..#.#.. ...#... ..#.#.. .#...#. .#...#. .#...#. ..#..#. .#...#. .#...#. ...#.#..#.#...
           .#..##. .#..... ...#... ..##... ...#... .#...#. .#...#. .#...#. .#...#. .#..##. .##.#.. ....#....#....
           #.##.#. #.####. ###.##. ##..##. ###.##. ##...#. ##...#. #.###.. #..##.. #.##.#. #..#... ####.####.##..
           ....... ....... ....... ....... ....... ....... ....... ....... ....... ....... ....... ..............

form low low a       c       e       i       l       n       ñ       s       u       ll
             ....... ....... ....... ....... ....... ....... ....... ....... ....... ..............
             ....... ....... ....... ....... ...##.. ....... ..##.#. ....... ....... ....##...##...
             ....... ....... ....... ...#... ..#..#. ....... .#..#.. ....... ....... ...#..#.#..#..
             ....... ....... ....... ....... ..#..#. ....... ....... ....... ....... ...#..#.#..#..
             ..###.. ..###.. ...##.. ...#... ..#..#. .#.##.. .#.##.. ...#... .#...#. ...#..#.#..#..
             .#...#. .#...#. ..#..#. ...#... ..#.#.. .##..#. .##..#. ...##.. .#...#. ...#.#..#.#...
             .#...#. .#..... ..#.#.. ...#... ..#.#.. .#...#. .#...#. ..#..#. .#...#. ...#.#..#.#...
             .#..##. .#..... ...#... ..##... ...#... .#...#. .#...#. .#...#. .#..##. ....#....#....
             #.##.## #.##### ###.### ##..### ###.### ##...## ##...## #..#### #.##.## ####.####.####
             ....... ....... ....... ....... ....... ....... ....... ....... ....... ..............

form low high o       v
              ....... .......
              ....... .......
              ....... .......
              ....... .......
              ..##### .#...##
              .#...#. .#...#.
              .#...#. .#...#.
              .#...#. .##.#..
              #.###.. #..#...
              ....... .......

form high - a       c       e       i       l       n       ñ       o       s       u       v       ll
            ....... ....... ....... ....... ....... ....... ....... ....... ....... ....... ....... ..............
            ....... ....... ....... ....... ...##.. ....... ..##.#. ....... ....... ....... ....... ....##...##...
            ....... ....... ....... ...#... ..#..#. ....... .#..#.. ....... ....... ....... ....... ...#..#.#..#..
            ....... ....... ....... ....... ..#..#. ....... ....... ....... ....... ....... ....... ...#..#.#..#..
            #####.. #####.. #..##.. #..#... #.#..#. ##.##.. ##.##.. #####.. #..#... ##...#. ##...#. #..#..#.#..#..
            .#...#. .#...#. .##..#. .###... .##.#.. .##..#. .##..#. .#...#. .#.##.. .#...#. .#...#. .###.#..#.#...
            .#...#. .#..... ..#.#.. ...#... ..#.#.. .#...#. .#...#. .#...#. ..#..#. .#...#. .#...#. ...#.#..#.#...
            .#..##. .#..... ...#... ...#... ...#... .#...#. .#...#. .#...#. .....#. .#..##. ..#.#.. ....#....#....
            ..##.#. ..####. ..#.##. ....##. ..#.##. .#...#. .#...#. ..###.. ...##.. ..##.#. ...#... ...#.####.##..
            ....... ....... ....... ....... ....... ....... ....... ....... ....... ....... ....... ..............

form high low a       c       e       i       l       n       ñ       s       u       ll
              ....... ....... ....... ....... ....... ....... ....... ....... ....... ..............
              ....... ....... ....... ....... ...##.. ....... ..##.#. ....... ....... ....##...##...
              ....... ....... ....... ...#... ..#..#. ....... .#..#.. ....... ....... ...#..#.#..#..
              ....... ....... ....... ....... ..#..#. ....... ....... ....... ....... ...#..#.#..#..
              #####.. #####.. #..##.. #..#... #.#..#. ##.##.. ##.##.. #..#... ##...#. #..#..#.#..#..
              .#...#. .#...#. .##..#. .###... .##.#.. .##..#. .##..#. .#.##.. .#...#. .###.#..#.#...
              .#...#. .#..... ..#.#.. ...#... ..#.#.. .#...#. .#...#. ..#..#. .#...#. ...#.#..#.#...
              .#..##. .#..... ...#... ...#... ...#... .#...#. .#...#. .....#. .#..##. ....#....#....
              ..##.## ..##### ..#.### ....### ..#.### .#...## .#...## ...#### ..##.## ...#.####.####
              ....... ....... ....... ....... ....... ....... ....... ....... ....... ..............

form high high o       v
               ....... .......
               ....... .......
               ....... .......
               ....... .......
               ####### ##...##
               .#...#. .#...#.
               .#...#. .#...#.
               .#...#. ..#.#..
               ..###.. ...#...
               ....... .......
