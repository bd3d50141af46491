# Sentence Building Frames

Merges a teacher's approved sentences into branching word boxes that learners read across.
