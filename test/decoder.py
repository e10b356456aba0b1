"""A second decoder, written from the description in src/format.stet. It shares nothing with the
program, and keeps the depth of every byte."""
import itertools
from collections import namedtuple
from pathlib import Path

Volume = namedtuple("Volume", "text depths documents fingerprint")

ONE_DEEPER = bytes(range(1, 256)) + b"\xff"


class Reader:
    def __init__(self, data):
        self.data, self.at = data, 0

    def take(self, size):
        self.at += size
        return self.data[self.at - size:self.at]

    def number(self):
        value = 0
        for shift in itertools.count(0, 7):
            [byte] = self.take(1)
            value |= (byte & 127) << shift
            if byte < 128:
                return value

    def name(self):
        return self.take(self.number()).decode()


class Buyer:
    """Reads only the files of the `bought` collections, whose depth limit has to be `limit`."""

    def __init__(self, folder, bought, limit):
        self.folder, self.bought, self.limit = Path(folder), bought, limit
        self.decoded = {}

    def volume(self, title):
        if title not in self.decoded:
            self.decoded[title] = self.decode(title)
        return self.decoded[title]

    def decode(self, title):
        collection, _, number = title.partition("/")
        assert collection in self.bought, f"a buyer of {self.bought} is sent to {collection}"
        file_name = f"{collection}.{number}.qps" if number else f"{collection}.qpk"
        data = (self.folder / file_name).read_bytes()
        index, stored = Reader(data[20:]), Reader(data[20 + int.from_bytes(data[4:12], "little"):])
        assert data[:4] == (b"QPS1" if number else b"QPK2")
        assert (index.name(), index.take(1)[0]) == (title, self.limit)

        text, depths, sizes = bytearray(), bytearray(), {}
        sources = [(text, depths)]
        for _ in range(index.number()):
            need = index.name()
            source = self.volume(collection + need if need[:1] in ("", "/") else need)
            assert index.take(8) == source.fingerprint
            sources.append((source.text, source.depths))
        for _ in range(index.number()):
            name = index.name()
            sizes[name] = index.number()
            index.take(4)

        total = sum(sizes.values())
        while len(text) < total:
            size, is_quoted = divmod(index.number(), 2)
            if is_quoted:
                source_text, source_depths = sources[index.number()]
                start = index.number()
                assert start + size <= len(source_text), "a reference points forward"
                text += source_text[start:start + size]
                depths += source_depths[start:start + size].translate(ONE_DEEPER)
            else:
                text += stored.take(size)
                depths += bytes(size)

        assert max(depths, default=0) <= self.limit
        rest = Reader(text)
        documents = {name: rest.take(size) for name, size in sizes.items()}
        return Volume(text, depths, documents, data[12:20])

    def current_documents(self, collection):
        numbers = [int(path.name.split(".")[1]) for path in self.folder.glob(f"{collection}.*.qps")]
        documents = dict(self.volume(collection).documents)
        for number in range(1, max(numbers, default=0) + 1):
            for name, text in self.volume(f"{collection}/{number}").documents.items():
                if name.startswith("/"):
                    del documents[name[1:]]
                else:
                    documents[name] = text

        return documents
