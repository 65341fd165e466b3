import ../fixtures { cove }

expect list_letters(Survey(cove()), [6, 0, 1]) == "C, A and T"
expect list_letters(Survey(cove()), [6]) == "C"
