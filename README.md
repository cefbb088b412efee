# Classroom Judgment Test

An HTTP service that builds a hiring test's answer key from experienced teachers' sealed rankings, and scores substitute applicants against it in the same closing.
