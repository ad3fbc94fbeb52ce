program search
  repeat for 900ms
    compute 7ms
  end
end

submit ana search
