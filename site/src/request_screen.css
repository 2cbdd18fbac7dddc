.figures dd.standing { font: inherit }
