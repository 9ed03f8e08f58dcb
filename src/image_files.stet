// Finds out whether an image that's on record is really on the disk.
import codec
import cores
import error
import sha256 { Sha256 }
import server/attachments
import server/blobs
import ./state { database, Image }

// Whether the image can be read whole, as it was uploaded. A slow disk holds up only this request.
// It fails if the request is stopped first, since that says nothing about the file. A change can't
// read the disk, so ask before it begins.
pub fn is_readable(image: Image) -> Bool {
  claim if succeeds and result { hash_on_disk(_, image.file) returned some(image.file.sha256) }

  folder = database.upload_folder()
  hash = cores.without_blocking(() => hash_on_disk(folder, image.file)) catch _ {
    fail error.stopped("An image's check was cut short.")
  }

  hash == image.file.sha256
}

// The SHA-256 of what the file holds now, or none if it can't be read to its end.
fn hash_on_disk(folder: blobs.Folder, file: attachments.File) -> Text? {
  var hash = Sha256.new()
  blobs.read(folder, file.blob, 0, file.blob.size, chunk => hash.add(chunk)) catch _ { return none }
  codec.hex(hash.digest())
}
