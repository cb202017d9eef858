// Small pieces that several sections draw.
import ../words

// A camera's letter, on a little card of its color.
pub view CameraTag(camera: Size) {
  <span class="camera-tag camera-{camera}">{words.letter(camera)}</span>
}

// `part` as a percentage of `whole`, for the length of a bar.
pub fn percent(part: Int, whole: Int) -> F64 {
  if whole == 0 { 0.0 } else { (F64(part) * 10_000.0 / F64(whole)).round() / 100.0 }
}
