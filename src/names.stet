// The precincts' names, packed. A name often begins as the one before it does, so it's stored as
// how many bytes the two share, then the rest, and then a byte that UTF-8 never uses.

const end_of_name = 0xff

// Each page starts afresh, so finding one name means reading at most this many.
const names_per_page = 128

pub type Names { pub readonly size: Size = 0, pages: List<List<u8>> = [], last: List<u8> = [] }

pub fn Names.new() -> Names { Names {} }

pub fn Names.push(edit self, name: Str) {
  if @size % names_per_page == 0 {
    @pages.push([])
    @last.clear()
  }

  var shared = 0
  while shared < min(min(name.size, @last.size), u8.max_value()) and name[shared] == @last[shared] {
    shared += 1
  }

  edit page = @pages[@size / names_per_page]
  page.push(u8(shared))
  page.extend(name.bytes[shared..])
  page.push(end_of_name)
  @last.truncate(shared)
  @last.extend(name.bytes[shared..])
  @size += 1
}

pub fn Names.page_count(self) -> Size { @pages.size }

// Passes one page's names as bytes, which saves checking that they're text.
pub inline fn Names.each_on_page(self, page: Size, visit: fn([u8])) {
  var name = List<u8>(), rest = @pages[page][..]
  while not rest.is_empty() {
    end = 1 + rest[1..].find_or_end(end_of_name)
    name.truncate(Size(rest[0]))
    name.extend(rest[1..end])
    visit(name)
    rest = rest[end + 1..]
  }
}

fn as_text(name: [u8]) -> Str { name.utf8() else panic("it was pushed as text") }

pub fn Names.at(self, position: Size) -> Text {
  require position < @size

  var found = "", place = 0
  @each_on_page(position / names_per_page, name => {
    if place == position % names_per_page { found = as_text(name) }
    place += 1
  })

  found
}

pub inline fn Names.each(self, visit: fn(Str)) {
  for page in 0..@pages.size { @each_on_page(page, name => visit(as_text(name))) }
}

// Returns each wanted name's position, or none if it isn't here, in the order that they're wanted.
pub fn Names.find_all(self, wanted: [Text]) -> Map<Text, Size?> {
  var positions = Map<Text, Size?>(), position = 0
  for name in wanted { positions[name] = none }
  @each(name => {
    if positions.has(name) { positions[name] = position }
    position += 1
  })

  positions
}
