#!/usr/bin/env python3
"""Prints the built page from Chromium, to check what a page test can't see."""
import base64, functools, http.server, itertools, json, os, re
import shutil, subprocess, tempfile, threading, time, zlib

PAPERS = {"A4": (210, 297), "US Letter": (215.9, 279.4)}
POINT = 25.4 / 72  # In millimeters.
FONTS = ["DejaVu Serif", "Liberation Serif", "Liberation Sans Narrow", "serif", "sans-serif", "monospace"]
FOLD_BACK = "Cut the solid lines and fold the dashed ones back. Glue each tab under the edge with its number."
FOLD_TOWARD_YOU = "Cut the solid lines. Fold the dashed ones toward you. Glue each tab inside the edge with its number."


class QuietFiles(http.server.SimpleHTTPRequestHandler):
    def log_message(self, *_):
        pass


class Tab:
    """A tab of a headless Chromium, which takes commands on descriptor 3 and answers on 4."""

    def __init__(self, profile):
        chromium = os.environ.get("CHROME_PATH") or shutil.which("chromium") or "google-chrome"
        flags = ["--headless", "--remote-debugging-pipe", f"--user-data-dir={profile}"]
        if os.geteuid() == 0:
            flags.append("--no-sandbox")  # Chromium won't start as root without this.
        self.browser = subprocess.Popen(
            ["sh", "-c", 'exec "$@" 3<&0 4>&1 </dev/null >/dev/null 2>&1', "sh", chromium, *flags],
            stdin=subprocess.PIPE,
            stdout=subprocess.PIPE,
        )
        self.sent, self.unread, self.session = 0, b"", {}
        target = self.ask("Target.createTarget", url="about:blank")
        self.session = self.ask("Target.attachToTarget", flatten=True, **target)

    def ask(self, method, **params):
        self.sent += 1
        message = {"id": self.sent, "method": method, "params": params, **self.session}
        self.browser.stdin.write(json.dumps(message).encode() + b"\0")
        self.browser.stdin.flush()
        while True:
            while b"\0" not in self.unread:
                more = self.browser.stdout.read1()
                assert more, "Chromium has gone"
                self.unread += more
            text, self.unread = self.unread.split(b"\0", 1)
            reply = json.loads(text)
            if reply.get("id") == self.sent:
                assert "result" in reply, reply
                return reply["result"]

    def run(self, script):
        reply = self.ask("Runtime.evaluate", expression=script, returnByValue=True)
        assert "exceptionDetails" not in reply, reply
        return reply["result"].get("value")

    def wait_for(self, condition):
        deadline = time.monotonic() + 60
        while not self.run(f"Boolean({condition})"):
            assert time.monotonic() < deadline, f"it never came true that {condition}"
            time.sleep(0.05)

    def close(self):
        self.browser.stdin.close()  # Chromium exits when its commands end.
        self.browser.wait(60)


def check_print_button(tab):
    tab.run("window.print = () => { window.prints = (window.prints ?? 0) + 1 }")
    press(tab, "Print")
    tab.wait_for("window.prints == 1")


def set_size(tab, size, sheets):
    tab.run(f"""{{
        const slider = document.querySelector('[aria-label="Model size"]')
        slider.value = {size}
        slider.dispatchEvent(new Event('input', {{ bubbles: true }}))
    }}""")
    tab.wait_for(f"document.querySelectorAll('.printout svg').length == {sheets}")


def check_pages(tab, size, sheets):
    """Whatever is chosen in the print dialog, each sheet is one upright page, and there's no other."""
    set_size(tab, size, sheets)
    printed = []
    for paper, landscape, backgrounds in itertools.product(PAPERS, [False, True], [False, True]):
        width, height = PAPERS[paper]
        choice = f"{paper} in {'landscape' if landscape else 'portrait'}"
        reply = tab.ask(
            "Page.printToPDF",
            paperWidth=width / 25.4,
            paperHeight=height / 25.4,
            landscape=landscape,
            printBackground=backgrounds,
            generateTaggedPDF=False,  # Tags aren't ink, and a page behind a dialog has none.
        )
        pdf = base64.b64decode(reply["data"])
        pages = pages_of(pdf)
        for page_width, page_height, _ in pages:
            assert abs(page_width - width) + abs(page_height - height) < 1, f"{choice} isn't upright"
        assert len(pages) == sheets, f"{sheets} sheets took {len(pages)} pages of {choice}"
        assert abs(scale_of(pdf) - 1) < 0.001, f"{choice} is printed at {scale_of(pdf):.0%}"
        for page in pages:
            check_whole_sheet(choice, *page)
        printed += pages
    return printed


def pages_of(pdf):
    """Each page's width and height in millimeters, and its drawing."""
    pages = []
    for width, height, number in re.findall(rb"/MediaBox \[0 0 (\S+) (\S+)\].*?/Contents (\d+)", pdf, re.S):
        drawing = re.search(rb"\n%s 0 obj.*?stream\n(.*?)\nendstream" % number, pdf, re.S)[1]
        pages.append((float(width) * POINT, float(height) * POINT, zlib.decompress(drawing)))
    return pages


def check_whole_sheet(choice, width, height, drawing):
    """The ruler is drawn in the sheet's own units, so it gives the whole sheet's place and size."""
    dot = float(drawing.split()[0]) * POINT
    ruler = rb"\n(\S+) 0 0 \S+ (\S+) (\S+) cm\n[^Q]*?136 244.5 m\n136 246.5 l\n186 246.5 l"
    rulers = re.findall(ruler, drawing)
    assert len(rulers) == 1, f"a page of {choice} has {len(rulers)} rulers"
    unit, left, top = (float(it) * dot for it in rulers[0])
    assert abs(50 * unit - 50) < 0.05, f"the ruler on {choice} measures {50 * unit} mm"
    margins = [left - 2, top - 2, width - (left + 188), height - (top + 248)]
    assert min(margins) > 9.5, f"the sheet on {choice} has margins of {margins} mm"


def scale_of(pdf):
    """A browser shrinks a page that's too wide. At full size, a pixel is 3/4 of a point."""
    drawing = zlib.decompress(re.search(rb"stream\n(.*?)\nendstream", pdf, re.S)[1])
    to_points, to_dots = re.findall(rb"^(\S+) 0 0 \S+ \S+ \S+ cm$", drawing, re.M)[:2]
    return float(to_points) * float(to_dots) / 0.75


def check_line(tab, selector, is_dashed, is_dark):
    color, opacity, width, dashes = tab.run(f"""{{
        const style = getComputedStyle(document.querySelector('{selector}'));
        [style.stroke, style.strokeOpacity, style.strokeWidth, style.strokeDasharray]
    }}""")
    rgb = re.fullmatch(r"rgb\((\d+), (\d+), (\d+)\)", color)
    assert rgb and all((int(it) < 128) == is_dark for it in rgb.groups()), (selector, color)
    assert float(opacity) >= 0.5 and 0.2 <= float(width[:-2]) <= 0.6, (selector, opacity, width)
    assert (dashes != "none") == is_dashed, (selector, dashes)


def check_legend(tab, instructions):
    """In whatever font a device has, each part of a sheet's foot is on the sheet, and in the clear."""
    tab.wait_for(f"document.querySelector('.printout').textContent.includes({json.dumps(instructions)})")
    for font in FONTS:
        sheet, net, *parts = tab.run(f"""{{
            document.documentElement.style.setProperty('--font-heading', '{font}');
            const svg = document.querySelector('.printout svg');
            [svg, ...svg.querySelectorAll('.cuts, .legend > *')]
                .map(it => ({{ ...it.getBoundingClientRect().toJSON(), name: it.textContent || it.classList[0] }}))
        }}""")
        for part in parts:
            assert sheet["left"] < part["left"] < part["right"] < sheet["right"], (font, part, sheet)
            assert net["bottom"] < part["top"] < part["bottom"] < sheet["bottom"], (font, part, sheet)

        # The ruler's own label sits inside it.
        title, steps, *ruler = parts
        for one, other in [(title, steps), *itertools.product([title, steps], ruler)]:
            is_clear = one["right"] < other["left"] or one["bottom"] < other["top"]
            assert is_clear, f"in {font}, '{one['name']}' runs into '{other['name']}'"


def visit(tab, address):
    tab.run("window.isLeft = true")
    tab.ask("Page.navigate", url=address)
    tab.wait_for("!window.isLeft && document.readyState == 'complete' && document.querySelector('.printout')")


def press(tab, name):
    tab.run(f"""[...document.querySelectorAll('button, label')]
        .find(it => (it.ariaLabel ?? it.textContent) == {json.dumps(name)}).click()""")


def check_both_sides(tab, size, sheets):
    for instructions in [FOLD_BACK, FOLD_TOWARD_YOU]:
        set_size(tab, size, sheets)
        tab.ask("Emulation.setEmulatedMedia", media="print")
        check_legend(tab, instructions)
        tab.ask("Emulation.setEmulatedMedia", media="")
        check_pages(tab, size, sheets)
        press(tab, "Printed side in")


def fail_to_keep(tab):
    tab.run("Storage.prototype.setItem = () => { throw new DOMException('full', 'QuotaExceededError') }")
    press(tab, "Green")
    tab.wait_for("!document.querySelector('[aria-label=\"Keep on the shelf\"]').disabled")
    press(tab, "Keep on the shelf")
    wait_to_see(tab, "#notices", "Your changes couldn't be saved on this device")


def wait_to_see(tab, selector, text):
    tab.wait_for(f"""[...document.querySelectorAll('{selector}')]
        .some(it => it.checkVisibility() && it.textContent.includes({json.dumps(text)}))""")


def check_failed_keep(tab, site):
    for mineral, size, sheets in [("Fluorite", 80, 1), ("Garnet", 160, 3)]:
        visit(tab, site)
        press(tab, mineral)
        fail_to_keep(tab)
        check_pages(tab, size, sheets)
        wait_to_see(tab, "#notices", "couldn't be saved")


def check_only_sheets_print(tab, site):
    """Whatever is on the screen, the pages are just what they'd be without it."""
    green = f"{site}?crystal=oh.cube.green.1_0_0_60.1_1_1_140"
    visit(tab, green)
    plain = check_pages(tab, size=80, sheets=1)

    # Each has a way to bring it up, and then a selector and some words to know it by.
    extras = [
        (lambda: tab.ask("Page.setFontSizes", fontSizes={"standard": 32}), "h1", "Cabinet"),
        (lambda: tab.run("document.body.appendChild(document.createElement('p')).append('Stray')"), "p", "Stray"),
        (lambda: fail_to_keep(tab), "#notices", "couldn't be saved"),
        (lambda: press(tab, "Copy link"), "[data-kind]", "link"),
        (lambda: press(tab, "Name this crystal"), "dialog", "What's it called?"),
        (lambda: press(tab, "Add a family"), "dialog", "dodecahedron"),
    ]
    for shown in [[it] for it in extras] + [extras[:-1]]:
        visit(tab, green)
        for bring_up, selector, words in shown:
            bring_up()
            wait_to_see(tab, selector, words)
        assert check_pages(tab, size=80, sheets=1) == plain, f"'{words}' changes what's printed"
        tab.ask("Page.setFontSizes", fontSizes={"standard": 16})


def main():
    files = functools.partial(QuietFiles, directory=os.environ["SITE"])
    server = http.server.ThreadingHTTPServer(("127.0.0.1", 0), files)
    threading.Thread(target=server.serve_forever, daemon=True).start()
    with tempfile.TemporaryDirectory(ignore_cleanup_errors=True) as profile:
        tab = Tab(profile)
        try:
            site = f"http://127.0.0.1:{server.server_port}/"
            visit(tab, f"{site}?crystal=oh.cube.violet.1_0_0_60")
            check_line(tab, ".specimen .seen-edges", is_dashed=False, is_dark=False)
            check_line(tab, ".specimen .hidden-edges", is_dashed=True, is_dark=False)
            check_print_button(tab)
            check_pages(tab, size=160, sheets=3)
            check_pages(tab, size=80, sheets=1)
            tab.ask("Emulation.setEmulatedMedia", media="print")
            check_line(tab, ".printout .cuts", is_dashed=False, is_dark=True)
            check_line(tab, ".printout .folds", is_dashed=True, is_dark=True)
            check_both_sides(tab, size=160, sheets=3)
            visit(tab, site)
            check_both_sides(tab, size=80, sheets=1)
            assert tab.run("document.querySelector('.tally').textContent") == "1 piece and 23 tabs, on 1 sheet"
            press(tab, "Garnet")
            check_both_sides(tab, size=160, sheets=3)
            check_only_sheets_print(tab, site)
            check_failed_keep(tab, site)
        finally:
            tab.close()


main()
