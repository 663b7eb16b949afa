// What each property means for a cut. One that isn't listed here can't change a cut, as a fill or
// an editor's own property can't.
import ./color { Color }

// The properties that can change a cut. The last two each stand for several rare ones.
pub table Property | is_inherited: Bool {
  stroke           | true
  visibility       | true
  dashes           | true
  marker_start     | true
  marker_mid       | true
  marker_end       | true
  display          | false
  clip_path        | false
  mask             | false
  filter           | false
  transform_option | false  // matters only on an element that has a transform
  other            | false
}

pub type Value =
  | inherit
  | plain  // shown, solid and so on
  | hidden
  | color(Color)
  | unsupported(Text)  // what to call it in a message

// Any name may be set in CSS. Some may also be an attribute, or have the prefix `-webkit-`, which
// browsers ignore on the rest.
table Forms             | is_attribute: Bool | has_prefix: Bool {
  css_only              | false              | false
  attribute             | true               | false
  prefixed              | false              | true
  attribute_or_prefixed | true               | true
}

table definition_of(name: Str) -> (Property, Forms)? {
  "stroke"                                     => (:stroke, :attribute)
  "visibility"                                 => (:visibility, :attribute)
  "stroke-dasharray"                           => (:dashes, :attribute)
  "marker-start"                               => (:marker_start, :attribute)
  "marker-mid"                                 => (:marker_mid, :attribute)
  "marker-end"                                 => (:marker_end, :attribute)
  "display"                                    => (:display, :attribute)
  "clip-path"                                  => (:clip_path, :attribute_or_prefixed)
  "mask"                                       => (:mask, :attribute_or_prefixed)
  "filter"                                     => (:filter, :attribute_or_prefixed)
  "transform"                                  => (:transform_option, :prefixed)
  "transform-origin"                           => (:transform_option, :attribute_or_prefixed)
  "transform-box"                              => (:transform_option, :css_only)
  "mask-image"                                 => (:other, :prefixed)
  "clip" or "vector-effect"                    => (:other, :attribute)
  "x" or "y" or "width" or "height"            => (:other, :css_only)
  "d" or "cx" or "cy" or "r" or "rx" or "ry"   => (:other, :css_only)
  "translate" or "rotate" or "scale" or "zoom" => (:other, :css_only)
  "offset" or "offset-path"                    => (:other, :css_only)
  else                                         => none
}

// What a declaration does to a property.
pub data Setting { property: Property, value: Value }

// Returns none if the attribute can't change a cut.
pub fn read_attribute(name: Str, text: Str) -> Setting? {
  (property, forms) = try definition_of(name)
  if not forms.is_attribute { return none }
  meaning(name, property, text.trim().lower_ascii())
}

// Calls `set` for each property that a declaration sets. Its name has to be in lower case.
pub fn read_css(name: Str, text: Str, set: fn(Setting)) {
  if name == "marker" {
    for part in ["marker-start", "marker-mid", "marker-end"] {
      if read_one(part, text) is some(setting) { set(setting) }
    }
  } else if read_one(name, text) is some(setting) {
    set(setting)
  }
}

fn read_one(spelling: Str, text: Str) -> Setting? {
  name = spelling.trim_prefix("-webkit-")
  (property, forms) = try definition_of(name)
  if name != spelling and not forms.has_prefix { return none }
  meaning(name, property, text.lower_ascii())
}

// Returns none for a value that's to be ignored.
fn meaning(name: Str, property: Property, text: Str) -> Setting? {
  if text.is_empty() { return none }
  if property.is_inherited and text is "inherit" | "unset" {
    return Setting { property, value: :inherit }
  }

  is_default = text is "none" | "initial" | "unset" | "inherit"
  refused: Value = :unsupported(name)
  value: Value = match property {
    :stroke => stroke_value(text)
    :visibility => match text {
      "hidden" | "collapse" => :hidden
      "visible" | "initial" => :plain
      else => refused
    }
    :display if text == "none" => :hidden
    :display => if is_default or is_box_type(text) { :plain } else { refused }
    :dashes => if is_default or has_only_zeros(text) { :plain } else { refused }
    :marker_start | :marker_mid | :marker_end | :clip_path | :mask | :filter => {
      if is_default { :plain } else { refused }
    }

    // Several names share each of these, and one mustn't undo another. So a value that does nothing
    // is ignored, and isn't `:plain`.
    :transform_option | :other => match (name, text) {
      ("vector-effect", "none" | "non-scaling-stroke") => return none
      ("translate" | "rotate" | "scale" | "mask-image", "none") => return none
      ("transform-origin", "0 0" | "0px 0px") | ("clip", "auto") => return none
      ("transform", _) if text != "none" => {
        return Setting { property: :other, value: :unsupported("a transform in CSS") }
      }
      else => refused
    }
  }

  Setting { property, value }
}

fn stroke_value(text: Str) -> Value {
  if text == "initial" { return :color(:no_stroke) }
  if color.parse(text) is some(known) and not mixes_units(text) { return :color(known) }
  :unsupported(
    if text.starts_with("url(") {
      "a gradient or pattern stroke"
    } else {
      "the stroke {text.first_bytes(30)}"
    }
  )
}

// CSS ignores a color such as rgb(255, 0%, 0), and uses the one that it would have replaced.
fn mixes_units(spelling: Str) -> Bool {
  channels = spelling.split(',').list().first_items(3)
  channels.any(it => it.has('%')) and not channels.all(it => it.has('%'))
}

fn is_box_type(display: Str) -> Bool {
  display is "inline" | "list-item"
    or display.trim_prefix("inline-") is "block" | "flex" | "grid" | "table"
}

fn has_only_zeros(dashes: Str) -> Bool {
  dashes.split(',').all(part => {
    not part.is_blank() and part.words().all(word => is_zero(word.trim_suffix("px")))
  })
}

fn is_zero(number: Str) -> Bool { number.ends_with("0") and number.trim_chars("0") is "" | "." }
