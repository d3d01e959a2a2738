# What the scripts share: the built server with a large project in it, and calls that are timed.
import contextlib, datetime, json, os, subprocess, tempfile, time, urllib.request, uuid

URL = os.environ["URL"]
ROWS, BYTES, SECONDS = 5_000, 1_000_000, 10
TODAY = datetime.datetime.now(datetime.timezone.utc).date()
browser = urllib.request.build_opener(
    urllib.request.ProxyHandler({}), urllib.request.HTTPCookieProcessor()
)


def call(export, **arguments):
    headers = {"content-type": "application/json", "idempotency-key": str(uuid.uuid4())}
    body = json.dumps(arguments).encode()
    started = time.monotonic()
    reply = browser.open(urllib.request.Request(f"{URL}/_calls/{export}", body, headers), timeout=60)
    text, taken = reply.read(), time.monotonic() - started
    if export.startswith(("imports/", "roster/", "stepping_down/", "returning/")):
        print(f"{export}: {taken:.2f} s")
        assert taken < SECONDS, f"{export} took {taken:.1f} s"
    return json.loads(text) if text else None


def days_ago(count):
    return TODAY - datetime.timedelta(count)


# Pads each row's subject, so that the file has just the most bytes allowed.
def full_file(row_for):
    header = "link,reviewer,module,day,subject\n"
    rows = [row_for(i) for i in range(ROWS)]
    room, extra = divmod(BYTES - len(header), ROWS)
    file = header + "".join(row.ljust(room + (i < extra) - 1, "x") + "\n" for i, row in enumerate(rows))
    assert len(file.encode()) == BYTES
    return file


def spread_out(batch):
    return full_file(
        lambda i: f"https://example.com/{batch}/{i},p{i % 50}@example.com,m{i % 12},"
        f"{days_ago(i % 365)}T00:00:00Z,Change {batch} {i} "
    )


# One person, module and day, which is the worst case for finding repeats.
def heaped_up(batch):
    return full_file(lambda i: f",lead@example.com,m0,{days_ago(0)},Change {batch} {i} ")


def check_import(file, **expected):
    counts = {"new": 0, "repeats": 0, "skipped": 0, "bad": 0, **expected}
    assert call("imports/preview", file=file)["counts"] == counts
    assert call("imports/save", file=file) == counts


def wait_until_serving():
    for _ in range(300):
        try:
            return browser.open(f"{URL}/healthz", timeout=5)
        except OSError:
            time.sleep(0.1)
    raise SystemExit("the server didn't start")


def set_up():
    call("account/sign_in", email="lead@example.com", password="a-password")
    for i in range(12):
        call("modules/add", settings={"name": f"m{i}"})
    for i in range(50):
        call("people/invite", name=f"P {i}", email=f"p{i}@example.com", role="contributor")

    for file in [spread_out(0), heaped_up(1), heaped_up(2), heaped_up(3)]:
        check_import(file, new=ROWS)


# Runs the server, with the lead signed in. It has 12 modules, 50 other people and 20,000 reviews,
# of which the lead did 15,000 today in m0.
@contextlib.contextmanager
def serving():
    with tempfile.TemporaryDirectory() as folder:
        settings = {
            "ADMIN_EMAIL": "lead@example.com",
            "ADMIN_PASSWORD": "a-password",
            "SMTP": "log",
            "DATA": folder,
        }
        server = subprocess.Popen(
            [os.environ["PROGRAM"]], env={**os.environ, **settings}, stdout=subprocess.DEVNULL
        )
        try:
            wait_until_serving()
            set_up()
            yield
        finally:
            server.terminate()
            server.wait()
