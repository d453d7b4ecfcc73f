#!/usr/bin/env python3
# Prints panels to PDF from Chromium, with its default settings, and reads back what's on the paper.
import os, pathlib, re, shutil, subprocess, sys, zlib
from xml.etree import ElementTree

if not shutil.which("chromium"):
    pathlib.Path(os.environ["SKIP_FILE"]).write_text("there's no chromium on the PATH")
    sys.exit()


def last_panel(sheet):
    pathlib.Path("in.sheet").write_text(sheet)
    ran = subprocess.run([os.environ["PROGRAM"], "in.sheet", "-o", "out"], capture_output=True)
    assert ran.returncode in (0, 1), ran.stderr
    return max(pathlib.Path("out").iterdir())


# Returns the drawing commands of each page.
def printed(panel):
    pdf = pathlib.Path("out.pdf")
    pdf.unlink(missing_ok=True)
    command = ["chromium", "--headless", "--user-data-dir=profile", f"--print-to-pdf={pdf}", panel]
    if os.geteuid() == 0:
        command.append("--no-sandbox")  # Chromium won't start as root without it.
    subprocess.run(command, capture_output=True, check=True, timeout=120)
    data = pdf.read_bytes()
    return [
        zlib.decompress(re.search(rb"\n%s 0 obj.*?stream\n(.*?)\nendstream" % page, data, re.S)[1])
        for page in re.findall(rb"/Contents (\d+) 0 R", data)
    ]


def numbers(pattern, page):
    return [float(word) for word in re.search(pattern, page)[1].split()]


def expect_whole_on_one_page(name, sheet):
    panel = last_panel(sheet)
    svg = ElementTree.parse(panel).getroot()
    width, height = int(svg.get("width")), int(svg.get("height"))
    pages = printed(panel)
    assert len(pages) == 1, f"{name}: {len(pages)} pages"

    # A page begins by clipping to its margins, and then places the panel and paints its ground.
    left, top, room_across, room_down = numbers(rb"(.*) re\nW\* n", pages[0])
    across, _, _, down, x, y = numbers(rb"W\* n\nq\n(.*) cm", pages[0])
    assert numbers(rb"(.*) re\nf", pages[0]) == [0, 0, width, height], name
    assert abs(across / down - 1) < 0.001, f"{name}: out of proportion"
    shown = ((left + room_across - x) / across, (top + room_down - y) / down)
    assert x >= left and y >= top and round(shown[0]) >= width and round(shown[1]) >= height, (
        f"{name}: {shown[0]:.0f} by {shown[1]:.0f} of {width} by {height} pixels"
    )

    # It's never enlarged, and it's only shrunk until it fits between two margins of the paper.
    unit = numbers(rb"(.*) cm", pages[0])[0]  # in points, of which a pixel is 0.75
    scale = across * unit / 0.75
    fills = width * across * unit > 500 or height * down * unit > 700
    assert scale < 1.001 and (scale > 0.999 or fills), f"{name}: printed at {scale:.2f}"

    # Every letter is there, and it's shrunk with the rest, not set again in a rounded size.
    ours = pages[0].split(b"/Artifact")[0]  # Chromium's own header and footer come last.
    letters = sum(len("".join(text.itertext())) for text in svg.findall(".//{*}text"))
    assert len(b"".join(re.findall(rb"<(\w+)> Tj", ours))) == 4 * letters, f"{name}: letters lost"
    assert set(re.findall(rb"(\S+) Tf", ours)) == {b"13", b"21"}, f"{name}: letters set again"


def farm(strings, turbines):
    lines = ["bar W", "source Grid to W"]
    for s in range(1, strings + 1):
        lines += [f"string S{s} from W", f"breaker Q{s}", f"ground G{s}"]
        lines += [f"turbine T{s}-{t}" for t in range(1, turbines + 1)]
        if s % 2 == 0:
            lines += [f"link S{s - 1} to S{s}", f"switch L{s // 2} open"]
    return "\n".join(lines) + "\n"


examples = pathlib.Path(__file__).parent.parent / "examples"
sheets = {
    "twelve strings": "title Twelve strings\n" + farm(12, 7) + "open Q12\nclose G12\nclose L6\n",
    "the backfeed example": (examples / "backfeed-trap.sheet").read_text(),
    "a long title": f"title {'Long ' * 99}title\nbar W\n",
    "a long note": farm(1, 1) + f"open Q1: {'Lock it. ' * 400}\n",
}

# These fit as they are, or are too wide, too tall or both, by a little or by a lot.
for strings, turbines in [(1, 1), (2, 1), (4, 9), (1, 11), (1, 300), (6, 40), (30, 30), (600, 1)]:
    sheets[f"{strings} strings of {turbines}"] = farm(strings, turbines)

failures = []
for name, sheet in sheets.items():
    try:
        expect_whole_on_one_page(name, sheet)
    except AssertionError as failure:
        failures.append(str(failure))

sys.exit("\n".join(failures) or None)
