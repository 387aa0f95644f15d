// What deposits are made of.

pub type Kind = natural | dump | wall | floor | repair | pit | ash | soil

// No site uses a material twice, so each deposit can be told by its texture, with or without color.
// `color` is one of the terminal's 256.
pub table Material | kind: Kind | title: Str        | texture: Str | color: u8 {
  river_gravel     | :natural   | "river gravel"    | "  "         | 180
  dumped_loam      | :dump      | "dumped loam"     | ", "         | 101
  stone_footing    | :wall      | "stone wall"      | "██"         | 245
  beaten_clay      | :floor     | "clay floor"      | "--"         | 179
  rammed_chalk     | :floor     | "chalk floor"     | "__"         | 230
  red_brick        | :floor     | "brick floor"     | "┴┬"         | 131
  flagstones       | :floor     | "flagstone floor" | "┼─"         | 109
  lime_mortar      | :floor     | "mortar floor"    | "=="         | 187
  broken_tile      | :repair    | "tile patch"      | "//"         | 173
  cobbles          | :repair    | "cobble patch"    | "oo"         | 146
  blue_clay        | :repair    | "blue clay patch" | "++"         | 67
  oyster_shell     | :pit       | "oyster pit"      | "))"         | 66
  green_cess       | :pit       | "cess pit"        | "~~"         | 64
  bottle_glass     | :pit       | "bottle pit"      | "^^"         | 29
  wood_ash         | :ash       | "grey ash"        | "::"         | 250
  peat_ash         | :ash       | "orange ash"      | ";;"         | 208
  coal_ash         | :ash       | "cinders"         | "%%"         | 96
  burnt_thatch     | :ash       | "burnt thatch"    | "xx"         | 52
  garden_soil      | :soil      | "garden soil"     | "'."         | 94
}

expect Set.of(Material.all.map(material => Text(material.texture))).size == Material.all.size
