"""The takes in links that test/drum.py and slow/real_time.py both play."""

PLAY_LINK = ("click", "A friend's take")


def write_link(pegs):
    return "-".join(f"{gap}.{bell}.1" for gap, bell in pegs)


def scale():
    """161 notes, 250 ms apart, that go up and down the white notes from C5 to C6."""
    up_and_down = [12, 14, 16, 17, 19, 21, 23, 24, 23, 21, 19, 17, 16, 14]
    return write_link((250 if i else 0, up_and_down[i % 14]) for i in range(161))


def quick_take():
    """A full take of 240 notes, 125 ms apart, each 7 bells above the last."""
    return write_link((125 if i else 0, 7 * i % 25) for i in range(240))
