// Saves and removes skid's own files, in a folder where the user may keep others under any name.
part of store

const segment_suffix = ".rows"

// Saves a segment, and returns its number. That's the first, from `first` on, whose name isn't
// taken by a file of the user's.
fn Store.save_under_free_name(self, first: Size, contents: [u8]) -> Size {
  // No earlier segment is written over.
  claim before io.Folder.save(_, name, _, _, _) {
    any file in first..=Size.largest() { name == name_of(file) }
  }

  var file = first
  loop {
    name = name_of(file)
    if not @folder.exists(name) {
      // This fails if a file of the user's has only just come, and so spares it.
      @folder.save_new(name, contents)
      return file
    }

    if @is_own(name) {
      // A crash left this segment, which no catalog names.
      @folder.save(name, contents)
      return file
    }

    file += 1
  }
}

// Removes the segments that were replaced, and whatever a crash left behind. The lock keeps other
// commands out, so no unfinished save is still under way.
fn Store.remove_unused_files(self, catalog: Catalog) {
  used = catalog.files()
  for name in @folder.list_names() {
    is_used = file_named(name) is some(file) and used.has(file)
    if not is_used and @is_own(name) { @folder.remove(name, durable: false) }
  }
}

// Whether this is a segment or an unfinished save, and not a file of the user's. A segment that the
// catalog named may be damaged, and a power cut may leave anything in an unfinished save, so the
// contents of those two don't count.
fn Store.is_own(self, name: Str) -> Bool {
  file = file_named(name) else return is_unfinished_save(name) and @is_plain_file(name)
  @is_plain_file(name) and (@listed_files.has(file) or @has_segment_mark(name))
}

fn Store.is_plain_file(self, name: Str) -> Bool { @folder.stat(name)?.kind == :file }

fn Store.has_segment_mark(self, name: Str) -> Bool {
  file = @folder.open(name) catch io.Error { reason: :denied | :missing, .. } { return false }
  file.read_exact(0, segment_mark.size) is some(start) and start == segment_mark
}

// Until it's finished, a save of NAME is called .NAME.HASH.saving~. Other programs use such names
// for their own files.
fn is_unfinished_save(name: Str) -> Bool {
  (target, _) = name.trim_prefix(".").trim_suffix(".saving~").cut_last('.')
  file_trees.is_unfinished(name) and (target == catalog_name or file_named(target) is not none)
}

fn name_of(file: Int) -> Text { "{file}{segment_suffix}" }

fn file_named(name: Str) -> Int? {
  claim if result is some(file) { name == name_of(file) }

  file = try name.strip_suffix(segment_suffix)?.parse_digits(10)
  if name_of(file) == name { file } else { none }
}
