"""The Python side of old_module.stet."""
import rotation
from stet import Deal


def deal(ordered, fills):
    quantities = rotation.settle_quantities(ordered, sum(fills))
    return Deal(quantities, rotation.deal_in_rotation(quantities, fills))
