"""Gives Chromium a software GPU and crashes it, since a page test can't lose a 2D canvas.

The street stands still behind a dialog, so its picture has to come back just as it was.
"""
GPU = ["--enable-gpu", "--use-gl=angle", "--use-angle=swiftshader", "--enable-gpu-rasterization",
       "--ignore-gpu-blocklist", "--enable-unsafe-swiftshader", "--disable-gpu-process-crash-limit"]

PROBE = """
window.frames_pass = async count => { while (count--) await new Promise(requestAnimationFrame); };

// This canvas is the test's own, and says when the browser has restored its graphics.
window.restorations = 0;
window.witness = new OffscreenCanvas(300, 300).getContext("2d");
witness.canvas.oncontextrestored = () => restorations += 1;

// Reading a canvas itself would take it off the GPU, so this reads a small copy.
window.picture = canvas => {
  const copy = new OffscreenCanvas(48, 24).getContext("2d");
  copy.drawImage(canvas, 0, 0, 48, 24);
  return [...copy.getImageData(0, 0, 48, 24).data];
};

// The help opens before the street's first tick.
window.open_still = async street => {
  for (const selector of [".help footer button", "[aria-label=Streets]", `#go-${street}`, "[aria-label='How to play']"]) {
    document.querySelector(selector)?.click();
    for (let turn = 0; turn < 20; turn++) await null;
  }
};

// Goes on gold until the words under the street say this.
window.go_until = async words => {
  while (!document.querySelector(".dock p").innerText.includes(words)) {
    document.querySelector(".go.ready")?.click();
    await frames_pass(1);
  }
};
"""


def start(tab, width, height):
    tab.resize(width, height)
    tab.visit()
    tab.run(PROBE)


def look(tab):
    return tab.run("[...document.querySelectorAll('canvas')].map(picture)")


def hold_still(tab):
    """Opens the help, and returns each canvas's picture once the camera has come to rest."""
    tab.click("[aria-label='How to play']")
    tab.run("frames_pass(5)")
    while True:
        pictures = look(tab)
        tab.run("frames_pass(10)")
        if look(tab) == pictures:
            assert all(any(picture) for picture in pictures), "a canvas is blank"
            return pictures


def reset_graphics(tab, meanwhile=lambda: None):
    count = tab.run("witness.fillRect(0, 0, 9, 9); restorations")
    tab.call("Browser.crashGpuProcess")
    meanwhile()
    tab.wait_for(f"restorations > {count}")


def expect_pictures(tab, pictures, when):
    # A software GPU is slow, so this counts frames. The game keeps its speed at ten a second.
    for _ in range(5):
        tab.run("frames_pass(2)")
        if look(tab) == pictures:
            return
    raise SystemExit(f"the picture doesn't come back {when}")


def expect_to_survive_a_reset(tab, when):
    pictures = hold_still(tab)
    words = tab.run("document.body.innerText")
    reset_graphics(tab)
    expect_pictures(tab, pictures, when)
    assert tab.run("document.body.innerText") == words, f"the game changes {when}"
    tab.click(".help footer button")


def open_still(tab, street):
    tab.run(f"open_still('{street}')")
