// Which layout the window has. layouts.css decides, and this only reads its answer.
import browser

pub type Layout = beside | on_top | turns

pub fn current() -> Layout {
  name = window.get_computed_style(document.document_element).get_property_value("--layout")

  // A page that has no styles, as in a hidden frame, has nothing over its essay.
  Layout.from_name(name.trim()) else :beside
}

// How many pixels at the top of the window are hidden from the essay.
pub fn covered_height() -> F64 {
  match current() {
    :beside => 0.0

    // Near the closing, the stage scrolls away too.
    :on_top => max(bottom_of(".stage"), 0.0)
    :turns => bottom_of(".turns")
  }
}

fn bottom_of(selector: Str) -> F64 {
  element = document.query_selector(selector) else panic("The stage and the bar are always drawn.")
  element.get_bounding_client_rect().bottom
}
