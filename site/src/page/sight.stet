// Scrolls the page, so that the lesson can be seen.
import page
import ../plane

pub fn show_slab_and_caption() {
  if are_both_showing() { return }

  // In a low window, the title and some of the bench make way for the caption.
  Window.scroll_to("stage")
  Window.scroll_into_view("caption")
}

fn are_both_showing() -> Bool {
  canvas = page.rect(".bench canvas") else panic("the page has a bench")
  caption = page.rect("#caption") else panic("the page has a caption")
  camera = plane.camera(F32(canvas.width / canvas.height))
  slab_top = canvas.y - canvas.height * F64(camera.top_left.y / camera.size.y)
  slab_top >= 0.0 and caption.y + caption.height <= F64(Window.size().1)
}
