"""Works out what each study break should print, from the scores, the pages and what was typed.

This is a slow, plain model of the game's rules. A page is a trait and a chapter.
"""
import re

from rounds import CHAPTERS, SEATS, TRAITS, cells, mention

PAGES = [(trait, chapter) for trait in TRAITS for chapter in CHAPTERS]
BEFORE = {"You": "Otto", "Juno": "You", "Otto": "Juno"}


def turns(scores, winner, next_opener):
    around = (SEATS * 2)[SEATS.index(next_opener):][:3]
    students = [seat for score in sorted(set(scores.values()))
                for seat in around if scores[seat] == score and seat != winner]
    return students + [seat for seat in students
                       if all(scores[seat] < scores[other] for other in SEATS if other != seat)]


def preferred(pages, held_before, left):
    """Narrows the pages down by each part of the rivals' rule in turn."""
    for merit in [lambda trait, _: sum(page[0] == trait for page in held_before),
                  lambda _, chapter: left[chapter],
                  lambda trait, _: -TRAITS.index(trait),
                  lambda _, chapter: -CHAPTERS.index(chapter)]:
        best = max(merit(*page) for page in pages)
        pages = [page for page in pages if merit(*page) == best]
    return pages[0]


def named_page(line):
    words = line.title().split()
    return next((page for page in PAGES
                 if len(words) == 2 and all(map(str.startswith, page, words))), None)


def pages_row(held, trait):
    row = [trait]
    for seat in SEATS:
        chapters = [chapter for chapter in CHAPTERS if (trait, chapter) in held[seat]]
        row.append("all" if chapters == CHAPTERS else ", ".join(chapters) or ".")
    return row


def pages_table(held):
    rows = [["Pages on", *SEATS]] + [pages_row(held, trait) for trait in TRAITS]
    return " ".join(cell for row in rows for cell in row)


def chapter_table(guide, pages, chapter):
    words = [*TRAITS, chapter]
    for at, name in enumerate(guide):
        if CHAPTERS[at // 5] == chapter:
            words += [f"{at + 1}", name]
            words += [word if (trait, chapter) in pages else "."
                      for trait, word in zip(TRAITS, guide[name])]
    return " ".join(words)


def ask(typed, expected, pages, taken, suggestion):
    """Returns the page that you end up with, and adds each prompt and refusal to `expected`."""
    while True:
        line = typed.pop(0)
        expected.append("Study which page? Type a trait and a chapter, or press Enter for "
                        f"{' '.join(suggestion)}. >{line}")
        page = suggestion if line in ("", "wait", "pass") else named_page(line)
        if page is None:
            expected.append("Type a trait and a chapter, or help.")
        elif page in pages:
            expected.append("You have that page already.")
        elif page in taken:
            expected.append(f"{taken[page]} has taken that page for this break.")
        else:
            return page


def check_break(text, round_, scores, held):
    """Compares every word of the break after this round, and adds the new pages to `held`."""
    answers = round_.earlier_answers + [round_.answer]
    names = list(round_.guide)
    left = {chapter: len(set(names[5 * at:][:5]) - set(answers))
            for at, chapter in enumerate(CHAPTERS)}
    next_opener = SEATS[(SEATS.index(round_.events[0].picker) + 1) % 3]
    order = turns(scores, round_.winner, next_opener)
    typed, taken = re.findall(r"^>(.*)", text, re.M), {}
    expected = [f"Study break: {', then '.join(map(mention, order))}."]
    for seat in order:
        pages = [page for page in PAGES if page not in held[seat] and page not in taken]
        if not pages:
            expected.append(f"{seat} {'have' if seat == 'You' else 'has'} no page left to take.")
            continue

        page = preferred(pages, held[BEFORE[seat]], left)
        if seat == "You":
            counts = ", ".join(f"{chapter} {left[chapter]}" for chapter in CHAPTERS)
            expected += [pages_table(held), f"Creatures left: {counts}."]
            page = ask(typed, expected, held[seat], taken, page)
        held[seat].add(page)
        taken[page] = seat
        verb = "study" if seat == "You" else "studies"
        expected.append(f"{seat} {verb} {page[0]} in the {page[1]}.")
        if seat == "You":
            expected.append(chapter_table(round_.guide, held[seat], page[1]))

    expected.append(f"Press Enter for round {len(answers) + 1}.")
    printed = [" ".join(paragraph.split()) for paragraph in text.strip().split("\n\n")]
    assert printed == expected, (printed, expected)


def check_pages_tables(text, held):
    for row in re.findall(rf"^  (?:{'|'.join(TRAITS)}) .*", text, re.M):
        assert cells(row) == pages_row(held, cells(row)[0]), row
