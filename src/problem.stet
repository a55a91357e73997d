// The reasons why a piece can't be priced.

import ./piece { max_layout_panels, max_layout_stripes }

pub type Problem =
  | stripes_too_wide
  | stripe_too_thin(color: Text)
  | bands_too_long
  | unknown_pattern(pattern: Text)
  | unknown_color(color: Text)
  | too_large
  | layout_with_stripes
  | too_many_stripes
  | too_many_panels
  | no_color_change_speed
  | stripe_wider_than_limit(color: Text)

pub Problem is Shown {
  fn text(self) -> Text {
    match self {
      :stripes_too_wide => "the stripes add up to more than the piece's width"
      :stripe_too_thin(color) => "a stripe of \"{color}\" is narrower than one thread"
      :bands_too_long => "the bands add up to more than the piece's length"
      :unknown_pattern(pattern) => "the weaver has no speed for the pattern \"{pattern}\""
      :unknown_color(color) => "the collective has no price for the yarn \"{color}\""
      :too_large => "the numbers are too large to price exactly"
      :layout_with_stripes => "give a layout or stripes, and not both"
      :too_many_stripes =>
        "the layout has more than {max_layout_stripes.with_commas()} stripes in all"
      :too_many_panels => "the layout takes more than {max_layout_panels} panels"
      :no_color_change_speed =>
        "the piece has color changes, and the weaver has no \"color_changes_per_hour\""
      :stripe_wider_than_limit(color) =>
        "a stripe of \"{color}\" is wider than the weaver's limit for a panel"
    }
  }
}
