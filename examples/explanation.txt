Your pension has been worked out again from your corrected service record.
These figures are as of the eighth of January twenty twenty-seven.
The plan owes you seven thousand eight hundred and eighty-six pounds and seventeen pence.
That includes interest of nine hundred and seventy-eight pounds and eighty-seven pence.
Your corrected pension is eleven thousand two hundred and fifty-four pounds a year.
That is nine hundred and thirty-seven pounds and eighty-three pence a month.

Here is how your payments add up.
Your pension began on the first of July twenty twenty-two.
In all, you should have been paid eighty-six thousand seven hundred and sixty-eight pounds and fifty-seven pence.
In all, you were paid seventy-nine thousand eight hundred and sixty-one pounds and twenty-seven pence.
So you were paid six thousand nine hundred and seven pounds and thirty pence too little.
Interest on the money you had to wait for comes to nine hundred and seventy-eight pounds and eighty-seven pence.
With that interest, you are owed seven thousand eight hundred and eighty-six pounds and seventeen pence.

Next is your lump sum.
Your original choice stands.
You chose to give up twenty percent of your pension for cash.
Your lump sum comes to thirty-seven thousand eight hundred and ninety-seven pounds and ten pence.
As a lump sum, you were paid thirty-four thousand seven hundred and ninety-four pounds and forty-nine pence.

Next is the pension for your survivor, if you die before them.
You asked to change your choice, but the plan does not allow that.
Your original choice stands.
Your survivor's share is fifty percent.
It is a share of the pension you would have had without giving any up.
At present, your survivor would get seven thousand and thirty-three pounds and seventy-seven pence a year.

Your pension has three parts.
Each part was earned in a different period, and has its own rules.
Your pension is based on full-time pay of thirty-two thousand four hundred pounds a year.
Full time is thirty-seven point five hours a week.

Here is part one.
You worked from the fifth of September nineteen eighty-eight to the thirty-first of August nineteen ninety-five.
That was full time.
You worked from the first of September nineteen ninety-five to the fifth of April nineteen ninety-seven.
That was part time, at twenty-two point five hours a week.
This part covers three thousand one hundred and thirty-five calendar days.
It earned you three thousand two hundred and seventeen pounds and sixty pence a year.
Your lump sum takes off six hundred and forty-three pounds and fifty-two pence a year.
So this part began at two thousand five hundred and seventy-four pounds and eight pence a year.
It has had no increases.

Here is part two.
You worked from the sixth of April nineteen ninety-seven to the fifth of April two thousand and five.
That was part time, at twenty-two point five hours a week.
This part covers two thousand nine hundred and twenty-two calendar days.
It earned you two thousand five hundred and ninety-two pounds a year.
You took it thirty-six months early.
So it is reduced by thirteen percent.
That takes off three hundred and thirty-six pounds and ninety-six pence a year.
Your lump sum takes off four hundred and fifty-one pounds and one penny a year.
So this part began at one thousand eight hundred and four pounds and three pence a year.
In twenty twenty-three, it rose by two point two five percent.
Each year from twenty twenty-four through twenty twenty-six, it rose by three percent.
This part is now two thousand and fifteen pounds and sixty-seven pence a year.

Here is part three.
You worked from the sixth of April two thousand and five to the thirty-first of August two thousand and six.
That was part time, at twenty-two point five hours a week.
You worked from the first of September two thousand and six to the thirtieth of June twenty twenty-two.
That was full time.
This part covers six thousand two hundred and ninety-five calendar days.
It earned you nine thousand and three pounds and forty pence a year.
You took it thirty-six months early.
So it is reduced by fifteen percent.
That takes off one thousand three hundred and fifty pounds and fifty-one pence a year.
Your lump sum takes off one thousand five hundred and thirty pounds and fifty-eight pence a year.
So this part began at six thousand one hundred and twenty-two pounds and thirty-one pence a year.
In twenty twenty-three, it rose by one point eight seven five percent.
In twenty twenty-four, it rose by two point five percent.
In twenty twenty-five, it rose by one point seven percent.
In twenty twenty-six, it rose by two point five percent.
This part is now six thousand six hundred and sixty-four pounds and twenty-five pence a year.

Last, here are your monthly payments, added up for each year.
In twenty twenty-two, you were due five thousand two hundred and fifty pounds and twenty-four pence.
That year, you were paid four thousand eight hundred and forty-six pounds and twenty-six pence.
In twenty twenty-three, you were due ten thousand six hundred and sixteen pounds and ninety-four pence.
That year, you were paid nine thousand seven hundred and ninety-seven pounds and forty-six pence.
In twenty twenty-four, you were due ten thousand eight hundred and fourteen pounds and twenty-five pence.
That year, you were paid nine thousand nine hundred and seventy-five pounds and nine pence.
In twenty twenty-five, you were due ten thousand nine hundred and ninety-one pounds and thirty-seven pence.
That year, you were paid ten thousand one hundred and thirty-one pounds and twenty-seven pence.
In twenty twenty-six, you were due eleven thousand one hundred and ninety-eight pounds and sixty-seven pence.
That year, you were paid ten thousand three hundred and sixteen pounds and seventy pence.
