# Records how ICU splits random texts, for unicode_rules.tests. Run it in this folder.
import ctypes, random

VERSION = 72
icu = ctypes.CDLL(f"libicuuc.so.{VERSION}")

# The files are written in ASCII, with one stand-in for each kind of character. There's no Katakana,
# which ICU splits by a dictionary.
STAND_INS = {"r": "\r", "n": "\n", "p": "\u2029", "^": "\u0301", "f": "\u00ad", "j": "\u200d",
             "e": "\u2764", "s": " ", "h": "\u05d0", "*": "\u00b7", "F": "\U0001f1e6"}
ALPHABET = "rnp^fjesaAh1_*.,'\"?)#"

def call(name, result, *arguments):
    function = getattr(icu, f"ubrk_{name}_{VERSION}")
    function.restype = result
    return function(*arguments)

def pieces(kind, text):
    units = "".join(STAND_INS.get(c, c) for c in text).encode("utf-16-le")
    status = ctypes.c_int(0)
    iterator = ctypes.c_void_p(
        call("open", ctypes.c_void_p, kind, b"", units, len(units) // 2, ctypes.byref(status)))
    start = 0
    while (offset := call("next", ctypes.c_int, iterator)) != -1:
        end = len(units[:2 * offset].decode("utf-16-le"))  # A flag letter takes two units.
        yield text[start:end]
        start = end
    call("close", None, iterator)

random.seed(1)
for name, kind, likely in [("words", 1, "ah1"), ("sentences", 3, "..?"), ("flags", 1, ["FFFFFF^"])]:
    with open(f"{name}.txt", "w") as out:
        for _ in range(400):
            # A text of only a few different characters is likelier to have a long context.
            few = random.sample(ALPHABET, 4) + list(random.choice(likely))
            print("|".join(pieces(kind, "".join(random.choices(few, k=24)))), file=out)
