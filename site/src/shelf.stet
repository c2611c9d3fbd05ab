// The pictures that the viewer can choose from, which may include photos of their own.
import widgets/toasts
import ./controls
import ./photo
import ./pictures/gallery { Exhibit }

pub var exhibits = gallery.paint_all()
var photo_count = 0

// The two parts that a picture can play.
pub table Part | title: Str {
  first        | "Start from"
  second       | "Turn into"
}

pub fn choose(part: Part, exhibit: Size) {
  controls.send(if part == :first { :refill_from(exhibit) } else { :send_to(exhibit) })
}

pub action add_photo(part: Part, files: List<File>) {
  queue if running

  file = files.first() else return
  picture = await photo.picture_from(file) else {
    toasts.show("{Files.name(file)} couldn't be read as a picture.", kind: :error)
    return
  }

  @photo_count += 1
  exhibit = Exhibit { title: "Photo {@photo_count}", picture }
  controls.send(:add(exhibit))
  @exhibits.push(exhibit)
  choose(part, @exhibits.size - 1)

  // Someone who has brought a photo will want to look at it for longer than the tour would.
  controls.set_touring(false)
}
