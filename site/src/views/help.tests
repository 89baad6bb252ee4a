import ../rules/answers { has_one_answer }

// The worked example is a fair puzzle too.
expect has_one_answer(sample, sample_tickets.map(shown => shown.column))
