"""Serves the built site, and drives Chromium through its debugging pipe, for the scripts in test/."""
import functools, http.server, json, os, shutil, subprocess, sys, tempfile, threading


def serve_site():
    handler = functools.partial(http.server.SimpleHTTPRequestHandler, directory=os.environ["SITE"])
    server = http.server.ThreadingHTTPServer(("127.0.0.1", 0), handler)
    threading.Thread(target=server.serve_forever, daemon=True).start()
    return f"http://127.0.0.1:{server.server_port}/"


def start_chromium(profile):
    path = os.environ.get("CHROME") or os.environ.get("CHROME_PATH") or shutil.which("chromium")
    flags = ["--headless", "--remote-debugging-pipe", "--disable-background-networking"]
    if os.getuid() == 0:
        flags.append("--no-sandbox")  # It won't start as root without this.

    # It takes commands on file descriptor 3, and answers on 4.
    shell = ["sh", "-c", 'exec "$@" 3<&0 4>&1 >/dev/null 2>&1', "sh"]
    command = [*shell, path, *flags, f"--user-data-dir={profile}"]
    return subprocess.Popen(command, stdin=subprocess.PIPE, stdout=subprocess.PIPE)


def wait_for(browser, is_wanted):
    text = bytearray()
    while byte := browser.stdout.read(1):
        if byte != b"\0":
            text += byte
        elif is_wanted(message := json.loads(text)):
            return message
        else:
            text = bytearray()
    sys.exit("Chromium stopped, or ran out of time")


def call(browser, session, method, **params):
    message = {"id": 1, "method": method, "params": params, **session}
    browser.stdin.write(json.dumps(message).encode() + b"\0")
    browser.stdin.flush()
    return wait_for(browser, lambda reply: "id" in reply)["result"]


def open_tab(browser, url, **options):
    tab = call(browser, {}, "Target.createTarget", url="about:blank", **options)
    session = call(browser, {}, "Target.attachToTarget", flatten=True, **tab)
    call(browser, session, "Page.enable")
    visit(browser, session, url)
    return session


def visit(browser, session, url):
    call(browser, session, "Page.navigate", url=url)
    wait_for(browser, lambda event: event.get("method") == "Page.loadEventFired")


def evaluate(browser, session, code):
    answer = call(
        browser, session, "Runtime.evaluate", expression=code, awaitPromise=True, returnByValue=True
    )
    if "exceptionDetails" in answer:
        raise RuntimeError(answer["exceptionDetails"])
    return answer["result"].get("value")


def run(find_faults):
    """Calls find_faults(browser, url), and ends the script as a failure if it returns any."""
    with tempfile.TemporaryDirectory(ignore_cleanup_errors=True) as folder:
        with start_chromium(folder) as browser:
            deadline = threading.Timer(240, browser.kill)
            deadline.daemon = True
            deadline.start()
            try:
                faults = find_faults(browser, serve_site())
            finally:
                call(browser, {}, "Browser.close")
    sys.exit(f"failed: {faults}" if faults else 0)
