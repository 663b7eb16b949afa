// Reads XML a tag at a time. It builds no tree, expands no entity of the file's own, and opens
// nothing that the file refers to.
import scan { Scanner }
import ./refusal { excerpt, Refusal, too_complex, unsupported }
import ./white_space { spaces }

// These bound the reader's memory. An editor's files come nowhere near them.
const max_depth_of_elements = 10_000
const max_attributes = 10_000
const max_bindings = 10_000

pub type Namespace = svg | html | other

pub data Element {
  namespace: Namespace,
  name: Str,  // without its prefix
  attributes: Map<Str, Text>,
}

// How a message names the element, as in `path "outline"`.
pub fn Element.label(self) -> Text {
  id = @attributes.get("id") else return "{excerpt(@name)}"
  "{excerpt(@name)} \"{excerpt(id)}\""
}

pub type Event = open(Element) | text(Text) | close

// An `xmlns` attribute that's in force, and what its prefix meant before.
type Binding { depth: Size, prefix: Str, shadowed: Namespace? }

pub type Reader {
  input: Scanner,
  open_tags: List<Str> = [],
  is_in_empty_tag: Bool = false,
  has_had_root: Bool = false,
  namespaces: Map<Str, Namespace>,  // by prefix, which is "" for the default
  bindings: List<Binding> = [],
}

const markup_ends = ascii_set("\"'[>")

pub fn Reader.new(text: Str) -> Reader {
  // Files that were edited by hand often leave these undeclared.
  var namespaces = Map<Str, Namespace>()
  for prefix in ["xml", "inkscape", "sodipodi"] { namespaces[prefix] = :other }

  Reader { input: scan.new(text.trim_prefix("\u{feff}")), namespaces }
}

// Fails unless the whole text is well formed.
pub fn check(text: Str) {
  if not text.chars.all(is_allowed) { fail refusal.broken("A character of the XML") }
  var reader = Reader(text)
  while reader.next() is not none {}
}

// Returns none at the end of the text. Every `open` has its `close`, even for an empty tag.
pub fn Reader.next(edit self) -> Event? {
  if replace(edit @is_in_empty_tag, false) { return @close() }

  loop {
    is_in_root = not @open_tags.is_empty()
    if not is_in_root { @input.skip_while(spaces) }
    if @input.is_at_end() and @has_had_root and not is_in_root { return none }

    if @input.eat("<!--") {
      @skip_comment()
    } else if @input.eat("<?") {
      @skip_instruction()
    } else if not @has_had_root and @input.eat("<!DOCTYPE") {
      @skip_doctype()
    } else if is_in_root and @input.eat("<![CDATA[") {
      return :text(@read_through("]]>"))
    } else if @input.eat("</") {
      name = @read_name()
      if @open_tags.last() != name or not @input.eat_token(">") { fail @broken() }
      return @close()
    } else if (is_in_root or not @has_had_root) and @input.eat("<") {
      return :open(@read_tag())
    } else {
      raw = @input.eat_until('<')
      if raw.is_empty() or not is_in_root or raw.contains("]]>") { fail @broken() }
      return :text(unescape(raw) else fail @broken())
    }
  }
}

// Passes over the rest of the element that's open.
pub fn Reader.skip_element(edit self) {
  depth = @open_tags.size
  while @open_tags.size >= depth and @next() is not none {}
}

fn Reader.read_tag(edit self) -> Element {
  tag = @read_name()
  if @open_tags.size == max_depth_of_elements {
    fail too_complex(max_depth_of_elements, "elements inside one another")
  }

  // A root that names no namespace is taken to be SVG's.
  if not @has_had_root {
    @namespaces[""] = if tag.has(':') { :other } else { :svg }
  }

  @has_had_root = true
  @open_tags.push(tag)
  attributes = @read_attributes()
  @is_in_empty_tag = @input.eat("/")
  if not @input.eat(">") { fail @broken() }

  (before, after) = tag.cut(':')
  namespace = @namespaces.get(if after is none { "" } else { before }) else fail @broken()
  Element { namespace, name: after else before, attributes }
}

fn Reader.read_attributes(edit self) -> Map<Str, Text> {
  var attributes = Map<Str, Text>()
  while not @input.eat_while(spaces).is_empty() and @input.peek_byte() is not some('/' | '>') {
    name = @read_name()
    if attributes.has(name) or not @input.eat_token("=") { fail @broken() }
    if attributes.size == max_attributes {
      fail too_complex(max_attributes, "attributes on an element")
    }

    @input.skip_while(spaces)
    raw = @read_quoted()
    if raw.has('<') { fail @broken() }
    value = unescape(raw) else fail @broken()
    if name == "xmlns" { @bind("", value) }
    if name.strip_prefix("xmlns:") is some(prefix) { @bind(prefix, value) }
    attributes[name] = value
  }

  attributes
}

fn Reader.bind(edit self, prefix: Str, address: Str) {
  from prefix

  if @bindings.size == max_bindings { fail too_complex(max_bindings, "namespaces at once") }
  namespace: Namespace = match address {
    "http://www.w3.org/2000/svg" => :svg
    "http://www.w3.org/1999/xhtml" => :html
    else => :other
  }

  shadowed = @namespaces.put(prefix, namespace)
  @bindings.push(Binding { depth: @open_tags.size, prefix, shadowed })
}

fn Reader.close(edit self) -> Event {
  while @bindings.last()?.depth == @open_tags.size and @bindings.pop() is some(binding) {
    match binding.shadowed {
      some(namespace) => @namespaces[binding.prefix] = namespace
      none => @namespaces.swap_remove(binding.prefix)
    }
  }

  _ = @open_tags.pop()
  :close
}

fn Reader.skip_comment(edit self) {
  _ = @read_through("--")
  if not @input.eat(">") { fail @broken() }
}

fn Reader.skip_instruction(edit self) {
  is_first = @input.offset() == "<?".size
  target = @read_name()
  _ = @read_through("?>")
  if target == "xml" and not is_first { fail @broken() }
  if target == "xml-stylesheet" { fail unsupported("An xml-stylesheet") }
}

fn Reader.skip_doctype(edit self) {
  _ = @skip_markup()
  if @input.eat("[") {
    while not @input.eat_token("]") { @skip_declaration() }
  }

  if not @input.eat_token(">") { fail @broken() }
}

// Passes over one of the declarations between a DOCTYPE's brackets.
fn Reader.skip_declaration(edit self) {
  if @input.eat("<!--") { return @skip_comment() }
  if @input.eat("<?") { return @skip_instruction() }
  if not @input.eat("<!") { fail @broken() }

  kind = @read_name()
  if kind == "ENTITY" {
    fail Refusal { reason: :bad_svg, message: "A file can't declare an entity." }
  }

  start = @input.offset()
  quoted_count = @skip_markup()
  is_for_prefixed_name = @input.text_since(start).words().get(1)?.has(':') == true
  if kind is not "ELEMENT" | "ATTLIST" | "NOTATION" or not @input.eat(">") { fail @broken() }

  // A default could color or move every shape. One for a name such as xmlns:xlink can't.
  if kind == "ATTLIST" and quoted_count > if is_for_prefixed_name { 1 } else { 0 } {
    fail unsupported("An ATTLIST with a default value")
  }
}

// Goes on to the next `[` or `>` that isn't in quotes, and returns how many quoted texts it passed.
fn Reader.skip_markup(edit self) -> Int {
  var quoted_count = 0
  loop {
    if @input.eat_until_one_of(markup_ends).has('<') { fail @broken() }
    if @input.peek_byte() is some('[' | '>') { return quoted_count }
    _ = @read_quoted()
    quoted_count += 1
  }
}

fn Reader.read_name(edit self) -> Str {
  if not (@input.peek() is some(first) and starts_name(first)) { fail @broken() }
  @input.eat_chars_while(c => starts_name(c) or c is '0'..='9' | '-' | '.')
}

fn Reader.read_quoted(edit self) -> Str {
  if @input.eat("\"") { return @read_through("\"") }
  if @input.eat("'") { return @read_through("'") }
  fail @broken()
}

// Returns what comes before `end`, and passes over both.
fn Reader.read_through(edit self, end: Str) -> Str {
  from self

  text = @input.eat_until_text(end)
  if not @input.eat(end) { fail @broken() }
  text
}

fn Reader.broken(self) -> Refusal {
  refusal.broken("The XML at line {scan.position(@input.text, @input.offset()).line}")
}

fn starts_name(c: Char) -> Bool { c is 'a'..='z' | 'A'..='Z' | '_' | ':' or Int(c) > 0xb6 }

fn is_allowed(c: Char) -> Bool {
  c is '\t' | '\n' | '\r' or (Int(c) >= 0x20 and Int(c) is not 0xfffe | 0xffff)
}

// Replaces references such as `&lt;` and `&#60;`. Returns none if there's one of another kind.
fn unescape(raw: Str) -> Text? {
  var text = "", rest = raw
  loop {
    (plain, after) = rest.cut('&')
    text.add(plain)
    (name, later) = (after else return text).cut(';')
    text.push_char(try referred_to(name))
    rest = try later
  }
}

fn referred_to(name: Str) -> Char? {
  match name {
    "lt" => '<'
    "gt" => '>'
    "amp" => '&'
    "quot" => '"'
    "apos" => '\''
    else => {
      number = try name.strip_prefix("#")
      code = if number.strip_prefix("x") is some(hex) {
        hex.parse_digits(16)
      } else {
        number.parse_digits(10)
      }

      c = try Char.of(try u32.of(try code))
      if is_allowed(c) { c } else { none }
    }
  }
}
