// The window's width, in pixels. A phone's keyboard and its bars change only the height.
pub var width = Window.size().0

task follow_width {
  loop {
    await Window.wait_for(["resize"])
    @width = Window.size().0
  }
}
