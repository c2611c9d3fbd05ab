// The pictures that the viewer can choose from.
import ./pictures/gallery

pub var exhibits = gallery.paint_all()
