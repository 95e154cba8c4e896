# What largest_day.py and largest_term.py share: the built server, with the terms that make the most
# work. This isn't a test itself.
import contextlib, http.client, json, os, subprocess, time

SETTINGS = {"COACH_NAME": "coach", "COACH_PASSWORD": "a long password", "TIME_ZONE": "UTC"}
TERMS = {
    "lessons": [{"minutes": 15 + 5 * i, "price_cents": 1_000_000_000} for i in range(24)],
    "break_minutes": 0,
    "trip_minutes": 5,
    "lead_hours": 0,
    "releases": [{"hours_before": 10_000, "extra_waste_minutes": 1440}] * 24,
    "shifts": [{"minutes": 5 * i, "discount_percent": i} for i in range(1, 13)],
    "notice_hours": 1,
}
server = None
slowest = {}


def start():
    global server
    server = subprocess.Popen([os.environ["PROGRAM"]], env=os.environ | SETTINGS, stdout=subprocess.PIPE)
    assert server.stdout.readline(), "the server didn't start"


def kill_and_restart():
    server.kill()
    server.wait()
    start()


def call(token, method, path, body=None, key=None):
    headers = {"Content-Type": "application/json"}
    if token:
        headers["Authorization"] = f"Bearer {token}"
    if key:
        headers["Idempotency-Key"] = key
    connection = http.client.HTTPConnection("127.0.0.1", int(os.environ["PORT"]), timeout=30)
    began = time.monotonic()
    connection.request(method, path, body and json.dumps(body), headers)
    response = connection.getresponse()
    text = response.read()
    connection.close()
    route = f"{method} /{path.split('/')[1]}"
    slowest[route] = max(slowest.get(route, 0), time.monotonic() - began)
    assert response.status < 300, (method, path, response.status, text)
    return json.loads(text)


# Starts the server, sets the terms, and gives the coach's token and a student's. Afterwards, checks
# that the server stops cleanly, and prints its slowest replies.
@contextlib.contextmanager
def coach_and_student():
    start()
    try:
        coach = call(None, "POST", "/login", {"name": "coach", "password": "a long password"})["token"]
        ann = call(None, "POST", "/join", {"name": "ann", "password": "another password"})["token"]
        call(coach, "PUT", "/terms", TERMS)
        yield coach, ann

        server.terminate()
        assert server.wait(30) == 0, "the server didn't stop cleanly"
        for route, seconds in slowest.items():
            print(f"the slowest {route} took {seconds * 1000:.0f} ms")
    finally:
        server.kill()
