"""An invented library of statutes and judgments, and the bundles that it's sold in."""
import itertools
import random

BUNDLES = {
    "statutes only": ["statutes"],
    "tax": ["statutes", "appeals", "tax"],
    "family": ["statutes", "appeals", "family"],
    "business": ["statutes", "appeals", "tax", "company", "insolvency"],
    "shipping": ["shipping"],
    "everything": ["statutes", "appeals", "tax", "family", "company", "insolvency", "shipping"],
}
COLLECTIONS = BUNDLES["everything"]


def invent_library(size):
    """Returns each collection's documents by name. Judgments quote anything that came before."""
    rng = random.Random(1)
    words = ["".join(rng.choices("etaoinshrdlu", k=rng.randint(2, 9))) for _ in range(20_000)]
    weights = list(itertools.accumulate(1 / rank for rank in range(1, len(words) + 1)))
    library = {name: {} for name in COLLECTIONS}
    earlier, total = [], 0
    while total < size:
        is_statute = total < size // 10
        parts = [f"IN THE INVENTED REALM, IN THE REIGN OF THE GOOSE. No. {len(earlier)}\n"]
        for _ in range(40):
            if not is_statute and rng.random() < 0.35:
                source = rng.choice(earlier)
                start = rng.randrange(len(source))
                parts.append(f'"{source[start:start + rng.randint(100, 2000)]}"\n')
            else:
                chosen = rng.choices(words, cum_weights=weights, k=rng.randint(40, 160))
                parts.append(" ".join(chosen) + ".\n")

        text = "".join(parts)
        collection = "statutes" if is_statute else rng.choice(COLLECTIONS[1:])
        library[collection][f"{len(earlier):06}.txt"] = text.encode()
        earlier.append(text)
        total += len(text)

    return library
