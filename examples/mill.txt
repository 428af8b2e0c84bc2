INTERVIEWER: When did you start at the mill?
ANN: {Um,} [I + I] started in [1952, + {sorry,} 1953]. It was, {uh,} cold, {you know}.
[[We + we] didn't + we hardly] had shoes. Mother had had the the same job. [She wove +
INTERVIEWER: At the same mill?
ANN: she spun] cotton there for years.
