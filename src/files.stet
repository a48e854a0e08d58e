// Reading back the files that are attached to plans.
import server/attachments { File }
import server/blobs
import ./state { database }

pub fn read_range(file: File, start: Int, end: Int) -> List<u8> {
  var contents = List<u8>()
  contents.reserve(end - start)
  blobs.read(database.upload_folder(), file.blob, start, end, chunk => contents.extend(chunk))
  contents
}
