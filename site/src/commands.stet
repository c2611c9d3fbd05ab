// What the viewer can ask of the world.
import shading { Vec2 }
import ./layouts { Layout }
import ./pictures/gallery { Exhibit }
import ./smear { brush_radius }

// `radius` is how far the tool reaches, in cells.
pub table Tool | title: Str | key: Str | radius: F32  | hint: Str {
  wall         | "Wall"     | "w"      | 0.8          | "Drag on the picture to draw a wall."
  gap          | "Gap"      | "g"      | 4            | "Drag across a wall to open a gap."
  smear        | "Smear"    | "s"      | brush_radius | "Drag across the picture to smear it."
  follow       | "Follow"   | "f"      | 2.2          | "Click a grain to follow it home."
}

// A move in time. A moment is known by its count of steps. Each move ends any rewind or skip that
// was under way, and `stay` does only that, which is why Pause and Play send it.
pub type Travel = to(step: Int) | back | forward | rewind | stay | skip

// A stroke's ends are measured in cells.
pub type Command =
  | stroke(tool: Tool, from: Vec2, to: Vec2)
  | lay_out(Layout)
  | shake
  | stop_following
  | add(Exhibit)
  | refill_from(exhibit: Size)
  | send_to(exhibit: Size)
  | set_touring(Bool)
  | travel(Travel)
