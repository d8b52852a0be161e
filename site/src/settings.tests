// What test_helpers/chromium.sh was asked for, so that a test can check that the page really has
// that setting.
pub port Settings {
  get(name: Str) -> Text?
}
