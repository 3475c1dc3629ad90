// This is apart from the screens, since the tests of a screen that imports `browser` can't be run
// by themselves. Stet takes it for another way into the page, which the claims in app.stet don't
// cover.
import browser

pub fn offer(file_name: Str, text: Str) { Files.download(File([text], file_name)) }
