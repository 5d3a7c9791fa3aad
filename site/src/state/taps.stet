// A tap that opens or closes something puts other controls under the thumb. The page then rests for
// a moment, so that the second half of a double tap can't press one.

pub live is_settling = settle.running

pub action settle() {
  restart if running

  await sleep(350ms)
}
