// Makes a picture from a file on the viewer's device. The file is never sent anywhere.
import browser
import ./grid { cell_count, height, width }
import ./tray { Picture }

// The photo is cropped to fill the tray. It's none if the browser can't read the file as one.
pub fn picture_from(file: File) -> Picture? {
  bytes = try await Files.read_bytes(file)
  image = await window.create_image_bitmap(Blob([Uint8Array(bytes)])) catch _ { return none }
  pen = OffscreenCanvas(width, height).get_context("2d") else panic("a new canvas has a 2D context")

  // Whatever is transparent comes out white, as it would on paper.
  pen.fill_style = "white"
  pen.fill_rect(0, 0, width, height)

  scale = max(F64(width) / F64(image.width), F64(height) / F64(image.height))
  (across, down) = (F64(image.width) * scale, F64(image.height) * scale)
  pen.image_smoothing_quality = :high
  pen.draw_image(image, (width - across) / 2, (height - down) / 2, across, down)
  image.close()

  pixels = pen.get_image_data(0, 0, width, height).data.list()
  List.filled_by(cell_count, cell => pixels.load_be32(4 * cell) >> 8)
}
