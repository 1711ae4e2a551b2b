import browser
import ../paint/picture { Picture }

// A canvas that shows a picture's pixels, exactly as they are.
pub view PictureView(picture: Picture, ...canvas) {
  var pen: CanvasRenderingContext2D? = none

  task paint {
    restart on picture, @pen

    if @pen is some(pen) { put(pen, picture, 0, 0) }
  }

  // Resizing a canvas would wipe what has just been painted, so a new size gets a new one.
  <canvas
    key={(picture.width, picture.height)}
    width={picture.width}
    height={picture.height}
    on.mount={@pen = element.get_context("2d")}
    ...
  ></canvas>
}

pub fn put(pen: CanvasRenderingContext2D, picture: Picture, left: Int, top: Int) {
  pen.put_image_data(ImageData(Uint8ClampedArray(picture.bytes), picture.width), left, top)
}
