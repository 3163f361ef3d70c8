#!/usr/bin/env python3
"""Drags a card in Chromium with each of the mouse's buttons, which a page test can't press."""
import fcntl, functools, http.server, json, os, random, shutil, signal, subprocess, tempfile, threading, time

KEY = "names-we-both-like"
GAME = {"session": {
    "couple": {"first": "Sam", "second": "Jo", "surname": "Okafor", "pool": "everything"},
    "round": 1,
    "votes": {},
    "stage": {"turn": {
        "voter": "first",
        "waiting": [{"key": name, "spelling": name} for name in ["Ada", "Hugo"]],
    }},
}}
BUTTONS = {"left": 1, "right": 2, "middle": 4}


class Tab:
    """A tab in a Chromium of its own, driven over the DevTools pipe."""

    def __init__(self, profile):
        (theirs_in, ours_out), (ours_in, theirs_out) = os.pipe(), os.pipe()

        def connect():  # Chromium reads descriptor 3, and writes 4.
            moved = [fcntl.fcntl(end, fcntl.F_DUPFD, 5) for end in (theirs_in, theirs_out)]
            os.dup2(moved[0], 3)
            os.dup2(moved[1], 4)

        program = os.environ.get("CHROME_PATH") or shutil.which("chromium") or "google-chrome"
        self.process = subprocess.Popen(
            [program, "--headless", "--no-sandbox", "--remote-debugging-pipe",
             "--disable-background-networking", "--window-size=1280,900", f"--user-data-dir={profile}"],
            preexec_fn=connect, close_fds=False, stderr=subprocess.DEVNULL)
        os.close(theirs_in)
        os.close(theirs_out)
        self.requests, self.replies = open(ours_out, "w"), open(ours_in, "rb")
        self.session = {}
        target = self.call("Target.createTarget", url="about:blank")
        self.session = self.call("Target.attachToTarget", flatten=True, **target)

    def call(self, method, **params):
        self.requests.write(json.dumps({"id": 1, "method": method, "params": params, **self.session}) + "\0")
        self.requests.flush()
        while True:
            message = json.loads(b"".join(iter(self.next_byte, b"\0")))
            if "id" in message:
                assert "result" in message, message
                return message["result"]

    def next_byte(self):
        byte = self.replies.read(1)
        assert byte, "Chromium has stopped"
        return byte

    def ask(self, script):
        return self.call("Runtime.evaluate", expression=script, returnByValue=True)["result"].get("value")

    def wait_for(self, script):
        while not self.ask(f"Boolean({script})"):
            time.sleep(0.02)

    def click(self, label):
        button = f"[...document.querySelectorAll('button')].find(it => it.textContent.trim() == '{label}')"
        self.wait_for(button)
        self.ask(f"{button}.click()")
        time.sleep(0.5)  # The page ignores a press that closely follows another.

    def close(self):
        self.requests.close()  # Chromium ends when its pipe does.
        self.process.wait()


class Pointer:
    """A mouse or a pen over Ada's card. `x` is in pixels from the card's middle."""

    def __init__(self, tab, kind="mouse"):
        self.tab, self.kind, self.x, self.held = tab, kind, 0, []
        self.middle, self.top = tab.ask(
            "(box => [box.x + box.width / 2, box.y])(document.querySelector('.swipe').getBoundingClientRect())")
        self.move(0)

    def send(self, event, button):
        self.tab.call(
            "Input.dispatchMouseEvent", type=event, pointerType=self.kind, x=self.middle + self.x, y=self.top + 40,
            button=button, buttons=sum(BUTTONS[it] for it in self.held), clickCount=int(event != "mouseMoved"))

    def press(self, button):
        self.held.append(button)
        self.send("mousePressed", button)

    def release(self, button):
        self.held.remove(button)
        self.send("mouseReleased", button)

    def let_go_unheard(self):  # As when the browser's menu takes the release.
        self.held = []

    def move(self, x):
        self.x = x
        self.send("mouseMoved", self.held[0] if self.held else "none")


def is_still(tab):
    return tab.ask("!document.querySelector('.swipe .held, .swipe .stamp')")


def take_vote(tab):
    """Gives the vote that's saved for Ada, if there is one, and puts her card back."""
    vote = tab.ask(f"JSON.parse(localStorage['{KEY}']).session.votes.first?.Ada?.vote")
    if vote:
        tab.click("Undo")
    return vote


def test_only_the_main_button_swipes(tab):
    for x in [120, -120]:
        mouse = Pointer(tab)
        mouse.press("right")
        mouse.let_go_unheard()
        mouse.move(x)
        assert is_still(tab), "the card follows the mouse after a right-click"
        mouse.press("left")
        mouse.release("left")
        assert take_vote(tab) is None, "a click after a right-click votes"

        for button in ["right", "middle", "left"]:
            mouse.move(0)
            mouse.press(button)
            mouse.move(x)
            assert is_still(tab) == (button != "left"), f"a drag with the {button} button"
            mouse.release(button)
            due = None if button != "left" else "love" if x > 0 else "no"
            assert take_vote(tab) == due, f"a drag with the {button} button"


def test_any_use_of_the_mouse_votes_just_when_it_is_a_swipe(tab):
    """A swipe lasts from the main button's press to its release, with no other button down at either."""
    rng, mouse, steps, votes = random.Random(1), Pointer(tab), [], []
    swiped_from = None
    for _ in range(1500):
        step = rng.choice(["left", "left", "left", "right", "middle", "unheard", -120, 0, 120])
        steps.append(step)
        due = None
        if step == "unheard":
            mouse.let_go_unheard()
            swiped_from = None
            continue  # The page can't know yet.
        elif step not in BUTTONS:
            if step == mouse.x:
                continue
            mouse.move(step)
        elif step not in mouse.held:
            if step == "left" and not mouse.held:
                swiped_from = mouse.x
            mouse.press(step)
        else:
            mouse.release(step)
            if step == "left":
                if swiped_from not in (None, mouse.x) and not mouse.held:
                    due = "love" if mouse.x > swiped_from else "no"
                    votes.append(due)
                swiped_from = None

        assert take_vote(tab) == due, f"the vote isn't {due} after {steps[-12:]}"
        assert is_still(tab) == (swiped_from in (None, mouse.x)), f"the card is misplaced after {steps[-12:]}"

    assert "love" in votes and "no" in votes


def test_a_pen_swipes_only_while_it_is_down(tab):
    pen = Pointer(tab, "pen")
    for button in ["left", "right"]:  # Its tip, and the button on its barrel.
        pen.press(button)
        pen.let_go_unheard()
        pen.move(120)
        assert is_still(tab), "the card follows a pen that's been lifted"
        pen.move(0)

    pen.press("left")
    pen.move(120)
    pen.release("left")
    assert take_vote(tab) == "love"


class Site(http.server.SimpleHTTPRequestHandler):
    def log_message(self, *_):
        pass


def main():
    signal.alarm(240)  # Every wait above ends here at the latest.
    server = http.server.ThreadingHTTPServer(("127.0.0.1", 0), functools.partial(Site, directory=os.environ["SITE"]))
    with tempfile.TemporaryDirectory(ignore_cleanup_errors=True) as profile:
        tab = Tab(profile)
        try:
            threading.Thread(target=server.serve_forever, daemon=True).start()
            tab.call("Page.navigate", url=f"http://127.0.0.1:{server.server_port}/")
            tab.wait_for("document.querySelector('form')")
            tab.ask(f"localStorage['{KEY}'] = {json.dumps(json.dumps(GAME))}")
            tab.call("Page.reload")
            tab.click("I’m Sam")
            test_any_use_of_the_mouse_votes_just_when_it_is_a_swipe(tab)
            test_only_the_main_button_swipes(tab)
            test_a_pen_swipes_only_while_it_is_down(tab)
        finally:
            tab.close()


main()
