ACTIVE = {}


class Session:
    def __init__(self, plan):
        self.plan = plan


def log_in(member, plan):
    ACTIVE[member] = Session(plan)


def plan_of(member):
    return ACTIVE[member].plan
