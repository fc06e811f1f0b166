import ./atlas { Atlas }
import ./samples
import ./survey

fn map_of(text: Str) -> Text {
  atlas = Atlas.of(survey.parse(text), 80)
  of_isogloss(atlas.frame, atlas.isoglosses[0])
}

test "a row shows its line, its exceptions and where the hulls overlap" {
  expect map_of("""
    v,x,y,container
    A,0,0,bucket
    B,2,0,bucket
    C,4,0,pail
    D,6,0,bucket
    E,8,0,pail
    F,9,0,
    G,10,0,pail
    H,10,0,bucket
    I,10,0,pail
    """)
    == """
      +------------------------------------------------------------------------+
      |                                                 |                      |
      |                                                 |                      |
      |                                                 |                      |
      |                                                 |                      |
      |   a............a............B::::::::::::a::::::|:::::b::::::?:::::*   |
      |                                                 |                      |
      |                                                 |                      |
      |                                                 |                      |
      |                                                 |                      |
      +------------------------------------------------------------------------+
      a=bucket  b=pail  A,B=exception  *=both  ?=no answer  ...=hulls  :::=overlap

      """
}

test "a perfect division shows no hulls, and north is up" {
  expect map_of("v,x,y,stream\nA,0,0,brook\nB,20,0,brook\nC,0,2,beck\nD,20,2,beck\n") == """
    +------------------------------------------------------------------------+
    |                                                                        |
    |                                                                        |
    |                                                                        |
    |   a                                                                a   |
    |------------------------------------------------------------------------|
    |                                                                        |
    |   b                                                                b   |
    |                                                                        |
    |                                                                        |
    +------------------------------------------------------------------------+
    a=beck  b=brook

    """
}

test "a set-aside village hides a silent one and the line, but no word" {
  rows: List<Text> = [
    "A,0,0,beck/bek",
    "B,0,0,gill",
    "C,2,0,gill",
    "D,2,0,",
    "E,5,0,beck/brook",
    "F,8,0,?/-",
    "G,10,0,brook",
  ]
  atlas = samples.listed_atlas_of(if each(true, false) { rows } else { rows.reversed() })
  expect of_isogloss(atlas.frame, atlas.isoglosses[0]) == """
    +------------------------------------------------------------------------+
    |                                   |                                    |
    |                                   |                                    |
    |                                   |                                    |
    |                                   |                                    |
    |   a            o                  o                   ?            b   |
    |                                   |                                    |
    |                                   |                                    |
    |                                   |                                    |
    |                                   |                                    |
    +------------------------------------------------------------------------+
    a=beck + bek  b=brook  o=set aside  ?=no answer

    """
}
