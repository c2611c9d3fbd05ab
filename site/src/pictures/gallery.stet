// The pictures that the program can paint.
import ../tray { Picture }
import ./butterfly
import ./lighthouse
import ./owl
import ./paint { picture_of }
import ./planet
import ./sunflower
import ./sunset

pub data Exhibit { title: Text, picture: Picture }

pub fn paint_all() -> List<Exhibit> {
  [
    Exhibit { title: "Sunset", picture: picture_of(sunset.color_at) },
    Exhibit { title: "Owl", picture: picture_of(owl.color_at) },
    Exhibit { title: "Butterfly", picture: picture_of(butterfly.color_at) },
    Exhibit { title: "Planet", picture: picture_of(planet.color_at) },
    Exhibit { title: "Sunflower", picture: picture_of(sunflower.color_at) },
    Exhibit { title: "Lighthouse", picture: picture_of(lighthouse.color_at) },
  ]
}
