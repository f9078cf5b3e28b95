"""The Python side of iso_weeks.stet."""
from datetime import date


def mondays(year: int) -> list[date]:
    found = [date.fromisocalendar(year, week, 1) for week in range(1, 53)]
    try:
        found.append(date.fromisocalendar(year, 53, 1))
    except ValueError:
        pass  # Most years have no week 53.
    return found
