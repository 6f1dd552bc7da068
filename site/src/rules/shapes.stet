// The boards that a player can start from. Each is in tune, and has a few loose pegs to try.
import ./board { Board }
import ./layout

pub table Shape | title: Str | layout_text: Str {
  shoebox       | "Shoebox"  | shoebox_layout
  triangle      | "Triangle" | triangle_layout
  bow_tie       | "Bow tie"  | bow_tie_layout
  star          | "Star"     | star_layout
  crown         | "Crown"    | crown_layout
  harp          | "Harp"     | harp_layout
}

pub fn Shape.board(self) -> Board {
  layout.read(@layout_text) else panic("every shape keeps the rules")
}

const shoebox_layout = "164x487_111.5x189.5_412.5x80_560.5x220.5_773.5x107_768x510.5"
  + "_190x70_270x330_650x380_850x250_340x555-1c78_2c80_3c71_4a86_5c125_6c91"

const triangle_layout =
  "170.5x470.5_375x122.5_774.5x437" + "_150x210_660x140_500x540_810x260-1c124_2c98_3c139"

const bow_tie_layout = "164x151.5_735x406_789.5x294.5_668x196.5_232x434.5_91.5x347"
  + "_420x90_480x510_810x90_120x520-1c96_2a91_3a77_4a71_5c64_6c78"

const star_layout = "450.5x97_620x508_165x239.5_758x222.5_326.5x473"
  + "_130x450_790x440_230x90_690x80-1c139_2c143_3c148_4c152_5c138"

const crown_layout = "166x491_109x178.5_288.5x337.5_455.5x106.5_621.5x298.5_759.5x165.5_730x542.5"
  + "_270x100_630x80_840x400-1c74_2c149_3a108_4c115_5a108_6c147_7c91"

const harp_layout = "154.5x71.5_212x481.5_321.5x129_380x453_480.5x195_528x437.5_619.5x250_658.5x432"
  + "_748.5x292_771x537_115.5x561.5_620x90_810x150"
  + "-1c171_2a163_3c162_4a159_5c160_6a157_7c158_8a154_9c152_10c93_11c97"
