#!/usr/bin/env python3
# Checks that nothing dims the buttons of the timeline or the toolbar. A page test can only read a
# canvas's pixels, so this reads screenshots.
import re
import struct
import subprocess
import zlib

# In this window the tray is far above the toolbar.
ROOMY = (1400, 1390)

# Phones and a tablet, either way up, a laptop and a narrow window.
WINDOWS = [(390, 800), (320, 568), (768, 1024), (800, 390), (1024, 768), (1200, 700), (600, 590)]


def rows_of(path):
    """Decodes a PNG of Chromium's, which has a byte for each channel and isn't interlaced."""
    file = open(path, "rb").read()
    width, height, _, color_type = struct.unpack(">IIBB", file[16:26])
    channels = {2: 3, 6: 4}[color_type]
    packed, at = b"", 8
    while at < len(file):
        size, kind = struct.unpack(">I4s", file[at : at + 8])
        if kind == b"IDAT":
            packed += file[at + 8 : at + 8 + size]
        at += size + 12

    filtered, stride = zlib.decompress(packed), 1 + width * channels
    above = [0] * (channels + width * channels)
    for y in range(height):
        method, *rest = filtered[y * stride : (y + 1) * stride]
        row = [0] * channels + rest
        for k in range(channels, len(row)):
            near = left, up, corner = row[k - channels], above[k], above[k - channels]
            if method == 4:
                guess = min(near, key=lambda byte: abs(left + up - corner - byte))
            else:
                guess = (0, left, up, (left + up) // 2)[method]
            row[k] = (row[k] + guess) % 256
        yield [row[k : k + 3] for k in range(channels, len(row), channels)]
        above = row


def button_colors(width, height):
    """The color at the top of each of those controls, where it's nearest to the tray."""
    name = f"toolbar-{width}-{height}"
    steps = (
        f'tab = open_tab("/"); tab.resize({width}, {height}); tab.screenshot("{name}"); '
        'tab.bounding_boxes(css(".timeline > button, .toolbar > :not(p)"))'
        '.map(box => "<{box.x + box.width / 2} {box.y + 2}>").join("")'
    )
    command = ["stet", "eval", "site/src/app.stet", "--for", "2m"]
    printed = subprocess.run(command, input=steps, text=True, stdout=subprocess.PIPE, check=True)
    places = re.findall(r"<([\d.]+) ([\d.]+)>", printed.stdout)
    assert len(places) == 8, printed.stdout
    rows = list(rows_of(f"tmp/screenshots/{name}.png"))
    return [rows[int(float(y))][int(float(x))] for x, y in places]


wanted = button_colors(*ROOMY)
dimmed = [window for window in WINDOWS if button_colors(*window) != wanted]
assert not dimmed, f"the buttons are dimmed in windows of {dimmed}"
