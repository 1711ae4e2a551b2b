// Carries a picture's pixels to the browser.
import browser
import ../paint/picture { Picture }

pub fn put(pen: CanvasRenderingContext2D, picture: Picture) {
  pen.put_image_data(ImageData(Uint8ClampedArray(picture.bytes), picture.width), 0, 0)
}
