"""The largest and the slowest texts and tunes that the limits allow, without heading or END."""

MAX_VERSES, MAX_PHRASES = 40, 24


def full_verses(count):
    """Each verse has 24 lines of 24 syllables."""
    return (("a " * 24 + "\n") * 24 + "\n") * count


# An upload has no room for another full verse.
MOST_FULL_VERSES = 27
LARGEST_WORDS = full_verses(MOST_FULL_VERSES)
LARGEST_MUSIC = ("/" * 24 + "\n") * MAX_PHRASES

# Four steps overlap here, which is the most work that a search of such phrases found. They leave off
# or take up again at every gap, so only the first syllables of eight words can avoid a split.
SLOWEST_PHRASE = "././<2./.<4/././<6./././.<4/././"
SLOWEST_MUSIC = f"{SLOWEST_PHRASE}\n" + f"1={SLOWEST_PHRASE}\n" * (MAX_PHRASES - 1)
SLOWEST_WORDS = ("(~a)-(~b)-(~c) " * 8 + "\n\n") * MAX_VERSES
