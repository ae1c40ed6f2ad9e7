// What a visitor sees in place of any screen.
import ./galley { Galley }
import ./sign_in { SignInForm }

pub view Welcome() {
  <main class="welcome">
    <div class="stack">
      <h1>"The Letters We’re Missing"</h1>
      <p class="muted">
        "Choose one of our fonts and paste the text that you need to set. We’ll find the characters "
        "that it lacks, and you can watch the list shrink as we draw them."
      </p>
      <Galley
        aria-hidden="true"
        text="Buorre beaivi, jieŋa\nZażółć gęślą jaźń\nẸ káàbọ̀ · ₹ 250"
        missing={['ŋ', 'ż', 'ł', 'ę', 'ą', 'Ẹ', 'ọ', '₹']}
      />
    </div>
    <SignInForm/>
  </main>
}
