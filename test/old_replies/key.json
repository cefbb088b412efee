{"situations":[{"number":1,"topic":"First aid","prompt":"​","verdict":"kept","agreed":[{"better":"a","worse":"b"}],"undecided":[]},{"number":2,"topic":"First  aid","prompt":"Two","verdict":"kept","agreed":[{"better":"a","worse":"b"}],"undecided":[]},{"number":3,"topic":"​","prompt":"Three","verdict":"divided","agreed":[],"undecided":[["a","b"]]}]}