import ./listing { FileId, Listing }
import ./pattern { Pattern }
import ./survey { Found }

fn id(inode: Int) -> FileId { FileId { device: 1, inode } }

// The drive has two protected files. The retired map is a hard link to the first.
fn protected_under(path: Str, inode: Int) -> Text? {
  listing = Listing.new(id(0))
  var survey = Survey.new(listing)
  for (name, number) in [("north/pole 17.jpg", 1), ("Étang.jpg", 2), ("RETIRED", 1)] {
    survey.add(listing, name, Found { id: id(number), kind: :file, size: 0, space: 0 })
  }

  survey.protect([Pattern.read("*.jpg") else panic("it's a valid pattern")])
  Spellings.new(survey).find_protected(path, id(inode))
}

test protected_under {
  "north/Pole 17.JPG", 1  => "north/pole 17.jpg"
  "north/POLE17~1.JPG", 1 => "north/pole 17.jpg"
  "étang.jpg", 9          => "Étang.jpg"
  "retired", 1            => none
  "retired", 9            => none
}
