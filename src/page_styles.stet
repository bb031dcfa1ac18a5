// Works out how an element is shown, from its own attributes and the page's rules for its classes.
import html { Tag }
import html/appearance { HidingProperty, Style, StyleSheet }

pub type PageStyles {
  sheet: StyleSheet,
  hides: Map<(Text, HidingProperty), Bool>,  // by the last rule for each selector
  media: Text = "",                          // of the last style element
}

pub fn PageStyles.new() -> PageStyles { PageStyles { sheet: StyleSheet.new(), hides: Map() } }

pub fn PageStyles.start_sheet(edit self, tag: Tag) { @media = tag.get("media") else "" }

// Adds the rules of the `<style>` element that was started last.
pub fn PageStyles.add(edit self, css: Str) {
  done = @sheet.showings.size
  @sheet.add_with_showings(css, @media)
  for (selector, showing) in @sheet.showings[done..] {
    @hides[(selector, showing.property)] = showing.hides
  }
}

pub fn PageStyles.style_of(self, tag: Tag) -> Style {
  var from_sheet = @sheet.style_for(tag.name, tag.get("class") else "")
  if @is_hidden_by(:display, tag) { from_sheet.is_displayed = false }
  if @is_hidden_by(:visibility, tag) { from_sheet.is_invisible = true }
  appearance.read_style(tag.get("style") else "", tag.get("hidden"), from_sheet)
}

// Only selectors such as `.old` and `td.old` are followed. If they disagree, the text is shown.
fn PageStyles.is_hidden_by(self, property: HidingProperty, tag: Tag) -> Bool {
  var is_hidden = false
  for class in (tag.get("class") else "").words() {
    for selector in [".{class}", "{tag.name}.{class}"] {
      hides = @hides.get((selector, property)) else continue
      if not hides { return false }
      is_hidden = true
    }
  }

  is_hidden
}
