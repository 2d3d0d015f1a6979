# Drives a headless Chromium through its debugging pipe. This is a helper for live.py.
import json
import os
import shutil
import subprocess
import time

chromium = shutil.which("chromium") or shutil.which("google-chrome")
alt, ctrl, command, shift = 1, 2, 4, 8


class Browser:
    def __enter__(self):
        flags = ["--headless", "--remote-debugging-pipe", "--user-data-dir=profile", "--no-sandbox"]
        flags.append("--disable-partial-raster")  # Repainting just a part shades a few edge pixels differently.
        shell = ["sh", "-c", 'exec "$@" 3<&0 4>&1 </dev/null >/dev/null 2>&1', "sh"]
        self.process = subprocess.Popen([*shell, chromium, *flags], stdin=subprocess.PIPE, stdout=subprocess.PIPE)
        self.unread, self.count, self.session = b"", 0, {}
        target = self.call("Target.createTarget", url="about:blank")
        self.session = self.call("Target.attachToTarget", **target, flatten=True)
        self.call("Page.enable")
        # This is wider than the show, so there's a margin at each side.
        self.call("Emulation.setDeviceMetricsOverride", width=1000, height=540, deviceScaleFactor=1, mobile=False)
        return self

    def __exit__(self, *_):
        self.process.stdin.close()  # Chromium ends when its pipe does.
        self.process.wait(60)

    def call(self, method, **params):
        self.count += 1
        request = {"id": self.count, "method": method, "params": params, **self.session}
        self.process.stdin.write(json.dumps(request).encode() + b"\0")
        self.process.stdin.flush()
        while True:
            while b"\0" not in self.unread:
                more = self.process.stdout.read1()
                assert more, "Chromium has ended"
                self.unread += more
            message, self.unread = self.unread.split(b"\0", 1)
            reply = json.loads(message)
            if reply.get("id") == self.count:
                assert "error" not in reply, (method, reply)
                return reply["result"]

    def run(self, code):
        reply = self.call("Runtime.evaluate", expression=code, returnByValue=True, awaitPromise=True)
        assert "exceptionDetails" not in reply, reply
        return reply["result"].get("value")

    def wait_for(self, condition):
        deadline = time.monotonic() + 60
        while not self.run(condition):
            assert time.monotonic() < deadline, condition
            time.sleep(0.02)

    # Loads the address afresh, even if only its ending is new.
    def open(self, address):
        for url in ["about:blank", address]:
            self.call("Page.navigate", url=url)
            self.wait_for(f"document.readyState == 'complete' && location.protocol == '{url.split(':')[0]}:'")

    def press(self, key, modifiers=0, repeats=0):
        for count in range(1 + repeats):
            self.call("Input.dispatchKeyEvent", type="keyDown", key=key, modifiers=modifiers, autoRepeat=count > 0)
        self.call("Input.dispatchKeyEvent", type="keyUp", key=key, modifiers=modifiers)

    def click(self, x, y, count=1, button="left"):
        for kind in ["mousePressed", "mouseReleased"]:
            self.call("Input.dispatchMouseEvent", type=kind, x=x, y=y, button=button, clickCount=count)

    def screenshot(self):
        return self.call("Page.captureScreenshot")["data"]
