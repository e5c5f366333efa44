"""Fills the built program's memory, and checks what it does then."""
import itertools
import random
from concurrent.futures import ThreadPoolExecutor

from peer import Candidate, Device, Peer, prefer, private, use

NAMES = [f"t{n}/pc" for n in range(20)]


def short_word(push, n):
    return f"よみ{push}-{n}", "字"


def longest_word(push, n):
    return f"{push:06}{n:03}" + "あ" * 82, "亜" * 85


def first_use(reading, spelling):
    return use(reading, spelling, 1)


def push_until_refused(names, batches, change=first_use):
    """Devices take turns to push a batch of words, until one is refused. Returns the saved words."""
    saved = []
    for device, words in zip(itertools.cycle([Device(name) for name in names]), batches):
        outcome = device.push([change(*word) for word in words])
        if outcome != "saved":
            assert outcome == "unavailable"
            return saved
        saved += words


def hundreds(word, first=0, step=1):
    """Endless batches of 100 new words."""
    return ([word(push, n) for n in range(100)] for push in itertools.count(first, step))


def fill(word=short_word):
    """Fills the peer with all the typists' uses. Returns the saved words."""
    return push_until_refused(NAMES, hundreds(word))


def use_up_spare_room(word=lambda n: (f"よび{n}", "秘")):
    """Returns how many single marks of new words were saved."""
    return len(push_until_refused(["t0/pc"], ([word(n)] for n in itertools.count()), private))


def a_full_peer_starts_again(memory, word=short_word, spare_room_too=False):
    data = f"{memory}-{word.__name__}-{spare_room_too}"
    peer = Peer(NAMES, DATA=data, STET_MEMORY=memory)
    with peer:
        saved = fill(word)
        marks = use_up_spare_room() if spare_room_too else 0
        peer.process.terminate()
        assert peer.process.wait(30) == 0
    print(f"{data}: {len(saved)} words, and {marks} marks", flush=True)

    reading, spelling = word(0, 0)
    with peer:
        before = Device("t1/pc").pull_all()
        assert sorted((it["reading"], it["spelling"]) for it in before.habits) == sorted(saved)
        assert Device("t0/pc").rank(reading) == [Candidate(spelling, 1000, 1, 0)]
        assert Device("t0/pc").push([private(reading, spelling)]) == "saved"
        after = Device("t1/pc").pull_all(before.cursor)
        assert after.withdrawn == [it["id"] for it in before.habits if it["reading"] == reading]

    for n in range(1, 3):
        with peer:
            assert Device("t1/pc").pull_all(after.cursor).habits == []
            assert Device("t0/pc").push([private(*word(0, n))]) == "saved"


def mark_alone(reading, spelling):
    return Device("t0/pc").push([private(reading, spelling)])


def a_full_peer_saves_single_marks(memory):
    with Peer(NAMES, DATA=f"{memory}-marks", STET_MEMORY=memory):
        fill()
        words = [(f"ひみつ{n}", "秘") for n in range(8)]
        if Device("t0/pc").push([private(*it) for it in words]) != "saved":
            assert all(mark_alone(*it) == "saved" for it in words)
        for word in [("あ" * 70, "い" * 70), ("あ" * 85, "い" * 85)]:
            assert mark_alone(*word) == "saved"
            words.append(word)

        own = Device("t0/pc").pull_all(mine=True).habits
        assert [(it["reading"], it["spelling"]) for it in own if it["private"]] == words
        assert all(it["spelling"] == "字" for it in Device("t1/pc").pull_all().habits)

        # A use that adds no word and no tally takes no room.
        assert Device("t0/pc").push([use(*short_word(0, n), 2) for n in range(100)]) == "saved"


def a_full_peer_hides_or_blocks_a_word(memory):
    with Peer(NAMES, DATA=f"{memory}-hides", STET_MEMORY=memory):
        assert Device("t0/pc").push([use("かんじ", "寛治", 1)]) == "saved"
        fill(longest_word)
        assert mark_alone("かんじ", "寛治") == "saved"
        assert Device("t1/pc").rank("かんじ") == []
        assert Device("t0/pc").push([prefer("かんじ", "寛治", "block")]) == "saved"
        assert Device("t0/pc").rank("かんじ") == []


def pushes_at_once_leave_the_spare_room(memory):
    def fill_as(number):
        push_until_refused([NAMES[number]], hundreds(longest_word, first=number, step=len(NAMES)))

    with Peer(NAMES, DATA=f"{memory}-at-once", STET_MEMORY=memory), ThreadPoolExecutor(20) as pool:
        for _ in range(3):
            list(pool.map(fill_as, range(20)))
        assert use_up_spare_room() >= 5000


def marks_are_saved_until_none_is(memory, seed):
    """Devices fill the peer all at once, with drawn pushes. Then they send marks of drawn lengths."""
    draw = random.Random(seed)
    numbers = itertools.count()

    def new_word():
        return f"{next(numbers):06}" + "あ" * draw.randint(0, 83), "亜" * draw.randint(1, 85)

    def fill_as(name, most):
        batches = ([new_word() for _ in range(draw.randint(1, most))] for _ in itertools.count())
        return push_until_refused([name], batches)

    with Peer(NAMES, DATA=f"{memory}-{seed}", STET_MEMORY=memory), ThreadPoolExecutor(8) as pool:
        saved = fill_as("t0/pc", 100)[:20]
        for most in [300, 1]:
            list(pool.map(fill_as, NAMES[:8], [most] * 8))

        marks = use_up_spare_room(lambda _: new_word())
        print(f"{memory}, seed {seed}: {marks} marks", flush=True)
        assert marks >= 100, "uses took the spare room"
        assert mark_alone("あ", "亜") == "unavailable", "a mark was refused while there was room"
        assert all(mark_alone(*it) == "saved" for it in saved)
