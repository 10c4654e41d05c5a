"""An expression's value is a set of origins, which say where it may have come from. There are three kinds."""
from typing import NamedTuple

from stet import Closeness

# How close a value is to its origin, from near to far.
CLOSENESS = [Closeness.whole, Closeness.item, Closeness.attribute, Closeness.computed]
WHOLE, ITEM, ATTRIBUTE, COMPUTED = range(4)


class FromUse(NamedTuple):
    """The value of the use at this position. Both flows and steps start from it."""
    use: int
    closeness: int = WHOLE

    @property
    def spot(self):
        return "use", self.use

    def parts(self, closeness):
        return [self if self.closeness >= closeness else FromUse(self.use, closeness)]


class FromSpot(NamedTuple):
    """What's at a spot, such as ("field", "plan"). Only steps start from it."""
    spot: tuple
    closeness: int = WHOLE

    def parts(self, closeness):
        return [self if self.closeness >= closeness else FromSpot(self.spot, closeness)]


class Container:
    """What a node makes to hold other values, as `[a, b]` does. Its contents are the origins of those."""
    __slots__ = "node", "contents"

    def __init__(self, node):
        self.node, self.contents = node, set()

    def parts(self, _):
        return self.contents


def at(*spot):
    return {FromSpot(spot)}


def only(kind, origins):
    return [origin for origin in origins if type(origin) is kind]


def flatten(origins):
    """Replaces each container with all that's in it."""
    found, containers = set(origins), only(Container, origins)
    for container in containers:  # This list grows as nested ones are found.
        if inner := container.contents - found:
            found |= inner
            containers += only(Container, inner)
    return found.difference(containers)


def uses_in(origins):
    return only(FromUse, flatten(origins))


def positions(origins):
    """The positions of the uses that go into a value."""
    return {origin.use for origin in uses_in(origins)}


def part(origins, closeness=ITEM):
    """The origins of an item or an attribute of a value."""
    return set().union(*(origin.parts(closeness) for origin in origins))


def computed(origins):
    """The origins of a number or a text that's made from a value."""
    return {each if each.closeness == COMPUTED else FromUse(each.use, COMPUTED) for each in uses_in(origins)}


def uncomputed(origins):
    """The origins that a value may be, may hold or may be a part of."""
    return {origin for origin in flatten(origins) if origin.closeness < COMPUTED}
