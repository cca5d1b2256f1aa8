#!/usr/bin/env python3
"""Prints the built page from Chromium, to check what a page test can't see.

Each check opens its own tab. To run just one, after `stet build`:
    SITE=site/tmp/site test/print.py -k open_crystal
"""
import base64, contextlib, functools, http.server, itertools, json, os, re
import shutil, subprocess, tempfile, threading, time, unittest, zlib

PAPERS = {"A4": (210, 297), "US Letter": (215.9, 279.4)}
POINT = 25.4 / 72  # In millimeters.
FONTS = ["DejaVu Serif", "Liberation Serif", "Liberation Sans Narrow", "serif", "sans-serif", "monospace"]
FOLD_BACK = "Cut the solid lines and fold the dashed ones back. Glue each tab under the edge with its number."
FOLD_TOWARD_YOU = "Cut the solid lines. Fold the dashed ones toward you. Glue each tab inside the edge with its number."

CUBE = "oh.cube.violet.1_0_0_60"
FLUORITE = "oh.cube.violet.1_0_0_60.1_1_1_140"
GARNET = "oh.cube.red.1_1_0_85.2_1_1_155"
OPEN_PRISM = "d6h.beryl.green.1_0_0_60"

# Each is a crystal, the model's size in millimeters, and how many sheets that takes.
MODELS = [(CUBE, 160, 3), (FLUORITE, 80, 1), (GARNET, 160, 3)]


class QuietFiles(http.server.SimpleHTTPRequestHandler):
    def log_message(self, *_):
        pass


class Browser:
    """A headless Chromium, which takes commands on descriptor 3 and answers on 4."""

    def __init__(self, profile):
        chromium = os.environ.get("CHROME_PATH") or shutil.which("chromium") or "google-chrome"
        flags = ["--headless", "--remote-debugging-pipe", f"--user-data-dir={profile}"]
        if os.geteuid() == 0:
            flags.append("--no-sandbox")  # Chromium won't start as root without this.
        self.process = subprocess.Popen(
            ["sh", "-c", 'exec "$@" 3<&0 4>&1 </dev/null >/dev/null 2>&1', "sh", chromium, *flags],
            stdin=subprocess.PIPE,
            stdout=subprocess.PIPE,
        )
        self.sent, self.unread = 0, b""

    def ask(self, method, session=None, **params):
        self.sent += 1
        message = {"id": self.sent, "method": method, "params": params, **(session or {})}
        self.process.stdin.write(json.dumps(message).encode() + b"\0")
        self.process.stdin.flush()
        while True:
            while b"\0" not in self.unread:
                more = self.process.stdout.read1()
                assert more, "Chromium has gone"
                self.unread += more
            text, self.unread = self.unread.split(b"\0", 1)
            reply = json.loads(text)
            if reply.get("id") == self.sent:
                assert "result" in reply, reply
                return reply["result"]

    def close(self):
        self.process.stdin.close()  # Chromium exits when its commands end.
        self.process.wait(60)
        self.process.stdout.close()


class Tab:
    def __init__(self, browser, context):
        target = browser.ask("Target.createTarget", url="about:blank", **context)
        self.ask = functools.partial(browser.ask, session=browser.ask("Target.attachToTarget", flatten=True, **target))

    def run(self, script):
        reply = self.ask("Runtime.evaluate", expression=script, returnByValue=True)
        assert "exceptionDetails" not in reply, reply
        return reply["result"].get("value")

    def wait_for(self, condition):
        deadline = time.monotonic() + 60
        while not self.run(f"Boolean({condition})"):
            assert time.monotonic() < deadline, f"it never came true that {condition}"
            time.sleep(0.05)


def setUpModule():
    global browser, site
    files = functools.partial(QuietFiles, directory=os.environ["SITE"])
    server = http.server.ThreadingHTTPServer(("127.0.0.1", 0), files)
    unittest.addModuleCleanup(server.server_close)
    threading.Thread(target=server.serve_forever, daemon=True).start()
    unittest.addModuleCleanup(server.shutdown)
    site = f"http://127.0.0.1:{server.server_port}/"
    profile = tempfile.TemporaryDirectory(ignore_cleanup_errors=True)
    unittest.addModuleCleanup(profile.cleanup)
    browser = Browser(profile.name)
    unittest.addModuleCleanup(browser.close)


@contextlib.contextmanager
def opened(crystal, size=None, is_side_in=False):
    """Opens a crystal in a new tab, which shares no storage or settings with any other."""
    context = browser.ask("Target.createBrowserContext")
    try:
        tab = Tab(browser, context)
        tab.ask("Page.navigate", url=f"{site}?crystal={crystal}")
        tab.wait_for("document.readyState == 'complete' && document.querySelector('.printout')")
        if size:
            set_size(tab, size)
        if is_side_in:
            press(tab, "Printed side in")
            wait_to_see(tab, ".preview .legend", FOLD_TOWARD_YOU)
        yield tab
    finally:
        browser.ask("Target.disposeBrowserContext", **context)


def press(tab, name):
    tab.run(f"""[...document.querySelectorAll('button, label')]
        .find(it => (it.ariaLabel ?? it.textContent) == {json.dumps(name)}).click()""")


def wait_to_see(tab, selector, text):
    tab.wait_for(f"""[...document.querySelectorAll('{selector}')]
        .some(it => it.checkVisibility() && it.textContent.includes({json.dumps(text)}))""")


def set_size(tab, size):
    tab.run(f"""{{
        const slider = document.querySelector('[aria-label="Model size"]')
        slider.value = {size}
        slider.dispatchEvent(new Event('input', {{ bubbles: true }}))
    }}""")
    wait_to_see(tab, ".preview .title", f", {size} mm")


def set_font(tab, font):
    tab.run(f"document.documentElement.style.setProperty('--font-heading', '{font}')")


def lay_out_for_print(tab):
    tab.ask("Emulation.setEmulatedMedia", media="print")


def fail_to_keep(tab):
    tab.run("Storage.prototype.setItem = () => { throw new DOMException('full', 'QuotaExceededError') }")
    press(tab, "Green")
    tab.wait_for("!document.querySelector('[aria-label=\"Keep on the shelf\"]').disabled")
    press(tab, "Keep on the shelf")
    wait_to_see(tab, "#notices", "Your changes couldn't be saved on this device")


def printouts(tab):
    """The upright pages that come of each choice in the print dialog, with that choice and the PDF."""
    for paper, landscape, backgrounds in itertools.product(PAPERS, [False, True], [False, True]):
        width, height = PAPERS[paper]
        choice = f"{paper} in {'landscape' if landscape else 'portrait'}"
        reply = tab.ask(
            "Page.printToPDF",
            paperWidth=width / 25.4,
            paperHeight=height / 25.4,
            landscape=landscape,
            printBackground=backgrounds,
            generateTaggedPDF=False,  # Tags aren't ink, and a page behind a dialog has none.
        )
        pdf = base64.b64decode(reply["data"])
        pages = pages_of(pdf)
        for page_width, page_height, _ in pages:
            assert abs(page_width - width) + abs(page_height - height) < 1, f"{choice} isn't upright"
        yield choice, pages, pdf


def check_pages(tab, sheets):
    """Whatever is chosen in the print dialog, each sheet is one upright page, and there's no other."""
    assert tab.run("document.querySelectorAll('.printout svg').length") == sheets
    printed = []
    for choice, pages, pdf in printouts(tab):
        assert len(pages) == sheets, f"{sheets} sheets took {len(pages)} pages of {choice}"
        assert abs(scale_of(pdf) - 1) < 0.001, f"{choice} is printed at {scale_of(pdf):.0%}"
        for page in pages:
            check_whole_sheet(choice, *page)
        printed += pages
    return printed


def pages_of(pdf):
    """Each page's width and height in millimeters, and its drawing."""
    pages = []
    for width, height, number in re.findall(rb"/MediaBox \[0 0 (\S+) (\S+)\].*?/Contents (\d+)", pdf, re.S):
        drawing = re.search(rb"\n%s 0 obj.*?stream\n(.*?)\nendstream" % number, pdf, re.S)[1]
        pages.append((float(width) * POINT, float(height) * POINT, zlib.decompress(drawing)))
    return pages


def check_whole_sheet(choice, width, height, drawing):
    """The ruler is drawn in the sheet's own units, so it gives the whole sheet's place and size."""
    dot = float(drawing.split()[0]) * POINT
    ruler = rb"\n(\S+) 0 0 \S+ (\S+) (\S+) cm\n[^Q]*?136 244.5 m\n136 246.5 l\n186 246.5 l"
    rulers = re.findall(ruler, drawing)
    assert len(rulers) == 1, f"a page of {choice} has {len(rulers)} rulers"
    unit, left, top = (float(it) * dot for it in rulers[0])
    assert abs(50 * unit - 50) < 0.05, f"the ruler on {choice} measures {50 * unit} mm"
    margins = [left - 2, top - 2, width - (left + 188), height - (top + 248)]
    assert min(margins) > 9.5, f"the sheet on {choice} has margins of {margins} mm"


def scale_of(pdf):
    """A browser shrinks a page that's too wide. At full size, a pixel is 3/4 of a point."""
    drawing = zlib.decompress(re.search(rb"stream\n(.*?)\nendstream", pdf, re.S)[1])
    to_points, to_dots = re.findall(rb"^(\S+) 0 0 \S+ \S+ \S+ cm$", drawing, re.M)[:2]
    return float(to_points) * float(to_dots) / 0.75


def check_line(tab, selector, is_dashed, is_dark):
    color, opacity, width, dashes = tab.run(f"""{{
        const style = getComputedStyle(document.querySelector('{selector}'));
        [style.stroke, style.strokeOpacity, style.strokeWidth, style.strokeDasharray]
    }}""")
    rgb = re.fullmatch(r"rgb\((\d+), (\d+), (\d+)\)", color)
    assert rgb and all((int(it) < 128) == is_dark for it in rgb.groups()), (selector, color)
    assert float(opacity) >= 0.5 and 0.2 <= float(width[:-2]) <= 0.6, (selector, opacity, width)
    assert (dashes != "none") == is_dashed, (selector, dashes)


def check_legend(tab, instructions):
    """In whatever font a device has, each part of a sheet's foot is on the sheet, and in the clear."""
    tab.wait_for(f"document.querySelector('.printout').textContent.includes({json.dumps(instructions)})")
    for font in FONTS:
        set_font(tab, font)
        sheet, net, *parts = tab.run("""{
            const svg = document.querySelector('.printout svg');
            [svg, ...svg.querySelectorAll('.cuts, .legend > *')]
                .map(it => ({ ...it.getBoundingClientRect().toJSON(), name: it.textContent || it.classList[0] }))
        }""")
        for part in parts:
            assert sheet["left"] < part["left"] < part["right"] < sheet["right"], (font, part, sheet)
            assert net["bottom"] < part["top"] < part["bottom"] < sheet["bottom"], (font, part, sheet)

        # The ruler's own label sits inside it.
        title, steps, *ruler = parts
        for one, other in [(title, steps), *itertools.product([title, steps], ruler)]:
            is_clear = one["right"] < other["left"] or one["bottom"] < other["top"]
            assert is_clear, f"in {font}, '{one['name']}' runs into '{other['name']}'"


class Printing(unittest.TestCase):
    def test_the_crystal_has_light_edges_and_the_hidden_ones_are_dashed(self):
        with opened(CUBE) as tab:
            check_line(tab, ".specimen .seen-edges", is_dashed=False, is_dark=False)
            check_line(tab, ".specimen .hidden-edges", is_dashed=True, is_dark=False)

    def test_the_net_has_dark_lines_and_the_folds_are_dashed(self):
        with opened(CUBE) as tab:
            lay_out_for_print(tab)
            check_line(tab, ".printout .cuts", is_dashed=False, is_dark=True)
            check_line(tab, ".printout .folds", is_dashed=True, is_dark=True)

    def test_the_print_button_asks_for_the_browsers_dialog(self):
        with opened(CUBE) as tab:
            tab.run("window.print = () => { window.prints = (window.prints ?? 0) + 1 }")
            press(tab, "Print")
            tab.wait_for("window.prints == 1")

    def test_each_sheet_is_one_upright_page(self):
        for size, sheets in [(80, 1), (160, 3)]:
            with self.subTest(size=size), opened(CUBE, size) as tab:
                check_pages(tab, sheets)

    def test_each_sheet_is_one_upright_page_in_a_wide_font_with_either_side_in(self):
        for (crystal, size, sheets), is_side_in in itertools.product(MODELS, [False, True]):
            with self.subTest(crystal, size=size, is_side_in=is_side_in), opened(crystal, size, is_side_in) as tab:
                set_font(tab, "monospace")
                check_pages(tab, sheets)

    def test_the_foot_of_a_sheet_is_in_the_clear_in_any_font(self):
        for (crystal, size, _), is_side_in in itertools.product(MODELS, [False, True]):
            with self.subTest(crystal, size=size, is_side_in=is_side_in), opened(crystal, size, is_side_in) as tab:
                lay_out_for_print(tab)
                check_legend(tab, FOLD_TOWARD_YOU if is_side_in else FOLD_BACK)

    def test_fluorite_keeps_its_counts_when_the_printed_side_goes_in_and_out(self):
        with opened(FLUORITE, is_side_in=True) as tab:
            press(tab, "Printed side in")
            wait_to_see(tab, ".preview .legend", FOLD_BACK)
            assert tab.run("document.querySelector('.tally').textContent") == "1 piece and 23 tabs, on 1 sheet"

    def test_an_open_crystal_is_one_page_that_says_it_has_no_net(self):
        with opened(OPEN_PRISM) as tab:
            for choice, pages, _ in printouts(tab):
                assert len(pages) == 1, f"it took {len(pages)} pages of {choice}"
            lay_out_for_print(tab)
            assert tab.run("document.body.innerText") == "This crystal's faces don't close, so it has no net."

    def test_the_notice_of_a_failed_keep_adds_no_page_and_is_still_there_afterward(self):
        for crystal, size, sheets in [(FLUORITE, 80, 1), (GARNET, 160, 3)]:
            with self.subTest(crystal), opened(crystal, size) as tab:
                fail_to_keep(tab)
                check_pages(tab, sheets)
                wait_to_see(tab, "#notices", "couldn't be saved")

    def test_nothing_on_the_screen_changes_what_is_printed(self):
        # A keep is made to fail on a green crystal, so they all start green.
        green = FLUORITE.replace("violet", "green")
        with opened(green) as tab:
            plain = check_pages(tab, sheets=1)

        # Each has a way to bring it up, and then a selector and some words to know it by.
        extras = [
            (lambda tab: tab.ask("Page.setFontSizes", fontSizes={"standard": 32}), "h1", "Cabinet"),
            (lambda tab: tab.run("document.body.appendChild(document.createElement('p')).append('Stray')"), "p", "Stray"),
            (fail_to_keep, "#notices", "couldn't be saved"),
            (lambda tab: press(tab, "Copy link"), "[data-kind]", "link"),
            (lambda tab: press(tab, "Name this crystal"), "dialog", "What's it called?"),
            (lambda tab: press(tab, "Add a family"), "dialog", "dodecahedron"),
        ]
        for shown in [[it] for it in extras] + [extras[:-1]]:
            with self.subTest([words for _, _, words in shown]), opened(green) as tab:
                for bring_up, selector, words in shown:
                    bring_up(tab)
                    wait_to_see(tab, selector, words)
                assert check_pages(tab, sheets=1) == plain, "that changes what's printed"


if __name__ == "__main__":
    unittest.main()
