// What deposits are made of.

pub type Kind = natural | dump | wall | floor | repair | pit | ash | soil

// No site uses a material twice, so each deposit can be told by its texture, with or without color.
// The texture is drawn in `ink` on `color`, which are among the terminal's 256. A terminal with
// only 16 shows the nearest of those, so the two have to be far enough apart to differ there too.
pub table Material | kind: Kind | title: Str        | texture: Str | color: u8 | ink: u8 | is_dark: Bool {
  river_gravel     | :natural   | "river gravel"    | ". "         | 144       | 241     | false
  dumped_loam      | :dump      | "dumped loam"     | ", "         | 101       | 235     | true
  stone_footing    | :wall      | "stone wall"      | "##"         | 240       | 248     | true
  beaten_clay      | :floor     | "clay floor"      | "--"         | 179       | 130     | false
  rammed_chalk     | :floor     | "chalk floor"     | "__"         | 230       | 144     | false
  red_brick        | :floor     | "brick floor"     | "┴┬"         | 131       | 235     | true
  flagstones       | :floor     | "flagstone floor" | "┼─"         | 109       | 237     | false
  lime_mortar      | :floor     | "mortar floor"    | "=="         | 181       | 95      | false
  broken_tile      | :repair    | "tile patch"      | "//"         | 173       | 88      | false
  cobbles          | :repair    | "cobble patch"    | "oo"         | 146       | 60      | false
  blue_clay        | :repair    | "blue clay patch" | "++"         | 67        | 153     | false
  oyster_shell     | :pit       | "oyster pit"      | "))"         | 66        | 195     | false
  green_cess       | :pit       | "cess pit"        | "~~"         | 64        | 149     | true
  bottle_glass     | :pit       | "bottle pit"      | "^^"         | 29        | 121     | true
  wood_ash         | :ash       | "grey ash"        | "::"         | 250       | 242     | false
  peat_ash         | :ash       | "orange ash"      | ";;"         | 208       | 223     | false
  coal_ash         | :ash       | "cinders"         | "%%"         | 96        | 233     | true
  burnt_thatch     | :ash       | "burnt thatch"    | "xx"         | 52        | 166     | true
  garden_soil      | :soil      | "garden soil"     | "'."         | 94        | 137     | true
}

expect Set.of(Material.all.map(material => Text(material.texture))).size == Material.all.size
