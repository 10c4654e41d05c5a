import sessions
from billing import monthly_bill


def answer(verb, words):
    if verb == "login":
        sessions.log_in(*words)
        return "Namaste"
    member, gigabytes = words
    return f"Rs {monthly_bill(sessions.plan_of(member), int(gigabytes))}"
