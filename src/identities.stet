// What tells one file from another, and one version of a file from the next.
import file_details
import io
import system
import unix

pub data FileId { device: Int, inode: Int }

pub fn FileId.of(stat: io.Stat) -> FileId { FileId { device: stat.device, inode: stat.inode } }

fn FileId.of_metadata(metadata: unix.Metadata) -> FileId {
  FileId { device: metadata.device, inode: metadata.inode }
}

// A file whose stamp is the same is taken to be unchanged. `changed` is the time that Linux sets at
// every change, even one that puts `modified` back.
pub data Stamp { file: FileId, size: Int, modified: system.FileTime, changed: system.FileTime }

pub fn Stamp.of(metadata: unix.Metadata) -> Stamp {
  Stamp {
    file: FileId.of_metadata(metadata),
    size: metadata.size,
    modified: metadata.modified,
    changed: metadata.changed,
  }
}

// In nanoseconds. Returns none if the disk doesn't record it.
pub fn creation_time(file: system.OpenFile) -> Int? {
  :ok(details) = FileInfo.id_of(file) else return none
  details.created
}

// A name in a folder. It's the same however the path to that folder is spelled.
pub data Place { folder: FileId, name: Text }

// Two paths lead to one file if they share a FileId, as hard links do, or else a Place: a save by a
// rename may have changed the FileId between the looks at the two.
pub data Identity { stamp: Stamp, place: Place, created: Int? = none }

// The weakest of the three comparisons. The other is either this file, or a new one that was given
// its inode number, as often happens once a file has been removed.
pub fn Identity.has_inode_of(self, other: Identity) -> Bool { @stamp.file == other.stamp.file }

// Nothing shows that they're two files.
pub fn Identity.may_be(self, other: Identity) -> Bool {
  @has_inode_of(other) and (@created is none or other.created is none or @created == other.created)
}

// This is what it takes to be given the other's plan. Without both creation times, it goes by the
// size and the modification time, which a rename leaves alone.
pub fn Identity.is_surely(self, other: Identity) -> Bool {
  @may_be(other)
    and ((@created is not none and other.created is not none)
      or (@stamp.size == other.stamp.size and @stamp.modified == other.stamp.modified))
}

// Only an open file tells when it was created. It may not be the file that was looked up.
pub fn Identity.update_from(edit self, file: io.File) {
  @stamp = Stamp.of(file_details.metadata_of(file))
  @created = creation_time(file.handle)
}
