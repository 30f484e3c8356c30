# Makes large releases of mixed lines, and works out the map that they leave.
import random


class Map:
    def __init__(self, roads):
        self.lengths, self.sources = {}, {}
        for road in roads:
            self.add_road(*road)

    def roads(self):
        return {(a, b): length for a, ends in self.lengths.items() for b, length in ends.items()}

    def apply(self, word, *numbers):
        getattr(self, word.replace("-", "_"))(*numbers)

    def add_road(self, a, b, length):
        for end in (a, b):
            self.lengths.setdefault(end, {})
            self.sources.setdefault(end, set())
        self.lengths[a][b] = length
        self.sources[b].add(a)

    def remove_road(self, a, b):
        self.sources[b].remove(a)
        return self.lengths[a].pop(b)

    def remove_junction(self, junction):
        for b in list(self.lengths[junction]):
            self.remove_road(junction, b)
        for a in list(self.sources[junction]):
            self.remove_road(a, junction)
        del self.lengths[junction], self.sources[junction]

    def divide(self, a, b, new, distance):
        forward = self.remove_road(a, b)
        self.add_road(a, new, distance)
        self.add_road(new, b, forward - distance)
        if a in self.lengths[b]:
            back = self.remove_road(b, a)
            near = back * distance // forward if forward else 0
            self.add_road(new, a, near)
            self.add_road(b, new, back - near)

    def ways_to_join(self, junction):
        starts, ends = self.sources[junction], set(self.lengths[junction])
        ways = [(a, b) for a in starts for b in ends if a != b]
        is_along_street = len(starts) == len(ends) and len(starts | ends) == 2 and junction not in ends
        return ways if is_along_street and not any(b in self.lengths[a] for a, b in ways) else []

    def join(self, junction):
        for a, b in self.ways_to_join(junction):
            self.add_road(a, b, self.lengths[a][junction] + self.lengths[junction][b])
        self.remove_junction(junction)

    def mixed_release(self, count):
        """Makes changes of each kind in turn, all over the map, and returns their lines."""
        rng, ids, rows = random.Random(3), list(self.lengths), []
        while len(rows) < count:
            a = rng.choice(ids)
            if not self.lengths.get(a):
                continue
            b, length = rng.choice(list(self.lengths[a].items()))
            new = rng.randrange(10**11, 10**12)
            word, *numbers = [
                ("divide", a, b, new, rng.randint(0, length)),
                ("add-road", a, rng.choice([b, new, *self.lengths[b]]), rng.randint(50, 150)),
                ("join", a),
                ("remove-road", a, b),
                ("remove-junction", a),
            ][len(rows) % 5]
            is_refused = word == "divide" and a == b or word == "join" and not self.ways_to_join(a)
            if is_refused or new in self.lengths:
                continue
            self.apply(word, *numbers)
            rows.append((word, *numbers))
            if new in self.lengths:
                ids.append(new)
        return rows
