// What deposits are made of.

pub type Kind = natural | dump | wall | floor | repair | pit | ash | soil

// No site uses a material twice, so each deposit can be told by its texture, with or without color.
// The texture is drawn in `ink` on `color`, which are among the terminal's 256.
pub table Material | kind: Kind | title: Str        | texture: Str | color: u8 | ink: u8 {
  river_gravel     | :natural   | "river gravel"    | "  "         | 180       | 137
  dumped_loam      | :dump      | "dumped loam"     | ", "         | 101       | 58
  stone_footing    | :wall      | "stone wall"      | "##"         | 245       | 238
  beaten_clay      | :floor     | "clay floor"      | "--"         | 179       | 130
  rammed_chalk     | :floor     | "chalk floor"     | "__"         | 230       | 144
  red_brick        | :floor     | "brick floor"     | "┴┬"         | 131       | 52
  flagstones       | :floor     | "flagstone floor" | "┼─"         | 109       | 23
  lime_mortar      | :floor     | "mortar floor"    | "=="         | 187       | 101
  broken_tile      | :repair    | "tile patch"      | "//"         | 173       | 88
  cobbles          | :repair    | "cobble patch"    | "oo"         | 146       | 60
  blue_clay        | :repair    | "blue clay patch" | "++"         | 67        | 153
  oyster_shell     | :pit       | "oyster pit"      | "))"         | 66        | 195
  green_cess       | :pit       | "cess pit"        | "~~"         | 64        | 149
  bottle_glass     | :pit       | "bottle pit"      | "^^"         | 29        | 121
  wood_ash         | :ash       | "grey ash"        | "::"         | 250       | 242
  peat_ash         | :ash       | "orange ash"      | ";;"         | 208       | 223
  coal_ash         | :ash       | "cinders"         | "%%"         | 96        | 233
  burnt_thatch     | :ash       | "burnt thatch"    | "xx"         | 52        | 166
  garden_soil      | :soil      | "garden soil"     | "'."         | 94        | 137
}

expect Set.of(Material.all.map(material => Text(material.texture))).size == Material.all.size
