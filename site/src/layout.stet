// How much of a hall's width the window shows. The camera and the style sheets both get it from
// here.
import ./hall { screen_width }

// A phone that's held upright is too narrow for a whole screen, and shows this share of one.
const upright_phone = "(orientation: portrait) and (width < 700px)"
const phone_share = 0.42

pub var is_upright_phone = Window.matches_media(upright_phone)

// In the hall's units.
pub live view_width = if @is_upright_phone { screen_width * phone_share } else { screen_width }

task follow_the_window {
  loop {
    await Window.wait_for(["resize"])
    @is_upright_phone = Window.matches_media(upright_phone)
  }
}
