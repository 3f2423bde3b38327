// Which of the style sheets' layouts the page is in.

// This is the width at which they go to one column.
const narrow = "(max-width: 60rem)"

pub var is_narrow = Window.matches_media(narrow)

task follow_resizing {
  loop {
    await Window.wait_for(["resize"])
    @is_narrow = Window.matches_media(narrow)
  }
}

// Whether the memories scroll under the rings and the coach, as on a phone that's tall enough.
pub fn pins_rings() -> Bool { Window.matches_media("{narrow} and (min-height: 45rem)") }
